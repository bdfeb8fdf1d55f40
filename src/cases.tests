expect load_zones(Set.of(["UTC", "Asia/Manila"])).size == 2
expect load_zones(Set.of(["UTC", each("Asia/Atlantis", "EST")])).is_empty()
