{
  "acme": {
    "zones_by_prefix": {
      "+1212": ["America/New_York"],
      "+1850": ["America/New_York", "America/Chicago"],
      "+44": ["Europe/London"]
    },
    "purposes": {
      "support": {
        "needs_consent": true,
        "hours": [
          {"days": ["mon", "tue", "wed", "thu", "fri"], "from": "09:00", "until": "20:00"},
          {"days": ["sat"], "from": "10:00", "until": "16:00"}
        ],
        "attempt_limits": [{"attempts": 1, "minutes": 120}, {"attempts": 3, "minutes": 1440}],
        "rest_minutes": 1440,
        "may_call_back_during_rest": true,
        "may_call_after_requested_time": true
      },
      "fraud": {
        "needs_consent": false,
        "hours": [
          {"days": ["mon", "tue", "wed", "thu", "fri", "sat", "sun"], "from": "00:00", "until": "24:00"}
        ],
        "attempt_limits": [{"attempts": 2, "minutes": 60}],
        "may_call_after_requested_time": true
      }
    }
  }
}
