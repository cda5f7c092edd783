{
  "feed": { "rate_kg_h": 5000, "brix": 18, "temperature_c": 30 },
  "target_brix": 60,
  "steam_supply_c": 120,
  "condenser_c": 45,
  "vessels": [
    { "name": "A", "area_m2": 40 },
    { "name": "B", "area_m2": 45 },
    { "name": "spare", "area_m2": 20, "working": false },
    { "name": "C", "area_m2": 35 }
  ],
  "sauce": {
    "scorching_c": 95,
    "boiling_point_rise_c": {
      "rows": [
        { "brix": 10, "values": [0.6] },
        { "brix": 30, "values": [2.2] },
        { "brix": 50, "values": [4.8] },
        { "brix": 70, "values": [9.5] }
      ]
    },
    "heat_transfer_w_m2_k": {
      "temperatures_c": [40, 130],
      "rows": [
        { "brix": 10, "values": [1900, 3000] },
        { "brix": 30, "values": [1400, 2400] },
        { "brix": 50, "values": [750, 1650] },
        { "brix": 70, "values": [250, 900] }
      ]
    }
  }
}
