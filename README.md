# Courteous Callback Check

A UDP server that decides whether an agent may call a customer now. SPEC.md has the brief.
