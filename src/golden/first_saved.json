{
  "site": {
    "name": "Playa \"Norte\"",
    "latitude": "33°52'08\" S",
    "longitude": "00°30'15\" W",
    "time_zone": "Atlantic/St_Helena",
    "date": "2027-06-05",
    "opens": "19:05",
    "closes": "00:30"
  },
  "objects": [
    {
      "name": "Moon",
      "kind": "moon",
      "right_ascension": "05h35m17s",
      "declination": "-00°23'28\"",
      "note": "Use the filter."
    },
    {
      "name": "ω Cen",
      "kind": "globular",
      "right_ascension": "13h26m47s",
      "declination": "-47°28'46\"",
      "note": ""
    }
  ],
  "telescopes": [
    {
      "name": "Dob",
      "volunteer": "Tomás",
      "skyline": "all 10, gym roof 315-45 25, 270-360 5",
      "slots": [
        {
          "object": "ω Cen",
          "minutes": 1440
        },
        {
          "minutes": 1
        }
      ]
    },
    {
      "name": "Spare",
      "volunteer": "",
      "skyline": "",
      "slots": []
    }
  ]
}
