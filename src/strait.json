{
  "cell_meters": 1000,
  "coast": [
    "############",
    "............",
    "############"
  ],
  "settling_age_hours": { "from": 36, "until": 96 },
  "beds": [{ "name": "West", "at": [[500, 1500]] }, { "name": "Middle", "at": [[6500, 1500]] }],
  "rafts": [{ "name": "Near", "at": [[2500, 1500]] }, { "name": "Far", "at": [[8500, 1500]] }]
}
