{
  "contracts": [
    {
      "name": "Business per risk",
      "scope": {"occupancies": ["commercial", "industrial"]},
      "cover": {"per_risk": [
        {
          "attachment": 2000000000,
          "limit": 5000000000,
          "placement": [{"reinsurer": "Andes Re", "share": 60}, {"reinsurer": "Pacific Re", "share": 40}]
        }
      ]}
    },
    {
      "name": "Southern quota share",
      "scope": {"regions": ["maule", "biobio"]},
      "cover": {"quota_share": {"cession": 25, "placement": [{"reinsurer": "Austral Re", "share": 100}]}}
    },
    {
      "name": "Catastrophe",
      "cover": {"catastrophe": [
        {
          "attachment": 1000000000,
          "limit": 4000000000,
          "annual": {"premium": 400000000, "reinstatements": [100], "used": 1000000000},
          "placement": [{"reinsurer": "Andes Re", "share": 50}, {"reinsurer": "Austral Re", "share": 50}]
        },
        {
          "attachment": 5000000000,
          "limit": 10000000000,
          "annual": {"premium": 500000000, "reinstatements": [100], "used": 0},
          "placement": [{"reinsurer": "Pacific Re", "share": 80}]
        }
      ]}
    }
  ]
}
