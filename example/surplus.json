{
  "contracts": [
    {
      "name": "Surplus",
      "cover": {"surplus": {
        "retention": 100,
        "retention_by_occupancy": {"industrial": 50},
        "layers": [
          {"lines": 4, "event_limit": 200, "placement": [{"reinsurer": "Andes Re", "share": 100}]},
          {"lines": 5, "placement": [{"reinsurer": "Pacific Re", "share": 80}]}
        ]
      }}
    }
  ]
}
