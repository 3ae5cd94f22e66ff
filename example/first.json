{"contracts": [
  {"name": "Large losses", "cover": {"per_risk": [
    {"attachment": 500, "limit": 1000, "placement": [{"reinsurer": "Andes Re", "share": 100}]}
  ]}},
  {"name": "A fifth", "cover": {"quota_share":
    {"cession": 20, "placement": [{"reinsurer": "Pacific Re", "share": 100}]}
  }}
]}
