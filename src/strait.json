{
  "cell_meters": 1000,
  "coast": [
    "############",
    "............",
    "############"
  ],
  "tide": {
    "frame_seconds": 21600,
    "mixing_m2_per_s": 2,
    "frames": [
      {
        "east": [
          [0, 0, 0, 0, 0, 0, 0, 0, 0, 0, 0, 0],
          [40, 40, 40, 40, 40, 40, 40, 40, 40, 40, 40, 40],
          [0, 0, 0, 0, 0, 0, 0, 0, 0, 0, 0, 0]
        ],
        "north": [
          [0, 0, 0, 0, 0, 0, 0, 0, 0, 0, 0, 0],
          [0, 0, 0, 0, 0, 0, 0, 0, 0, 0, 0, 0],
          [0, 0, 0, 0, 0, 0, 0, 0, 0, 0, 0, 0]
        ]
      }
    ]
  },
  "settling_age_hours": { "from": 36, "until": 96 },
  "beds": [{ "name": "West", "at": [[500, 1500]] }, { "name": "Middle", "at": [[6500, 1500]] }],
  "rafts": [{ "name": "Near", "at": [[2500, 1500]] }, { "name": "Far", "at": [[8500, 1500]] }]
}
