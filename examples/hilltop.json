{
  "site": {
    "name": "Hilltop Park",
    "latitude": "40.01 N",
    "longitude": "105.27 W",
    "time_zone": "America/Denver",
    "date": "2027-01-09",
    "opens": "18:15",
    "closes": "20:45"
  },
  "objects": [
    {"name": "Saturn", "kind": "planet", "right_ascension": "0 36 00", "declination": "+1 15", "note": "Rings are opening again. The bright dot nearby is Titan."},
    {"name": "Albireo", "kind": "double", "right_ascension": "19 30 43", "declination": "+27 57 35", "note": "Ask visitors what two colors they see."},
    {"name": "Almach", "kind": "double", "right_ascension": "2 03 54", "declination": "+42 19 47", "note": "Gold and blue. Use high power."},
    {"name": "Betelgeuse", "kind": "star", "right_ascension": "5 55 10", "declination": "+7 24 25", "note": "A red supergiant, wider than the orbit of Mars."},
    {"name": "M15", "kind": "globular", "right_ascension": "21 29 58", "declination": "+12 10 01", "note": "About 12 billion years old."},
    {"name": "Andromeda", "kind": "galaxy", "right_ascension": "0 42 44", "declination": "+41 16 09", "note": "M31. Its light left 2.5 million years ago."},
    {"name": "Double Cluster", "kind": "cluster", "right_ascension": "2 20 30", "declination": "+57 08", "note": "Lowest power, to fit both."},
    {"name": "Pleiades", "kind": "cluster", "right_ascension": "3 47 24", "declination": "+24 07", "note": "M45, the Seven Sisters."},
    {"name": "Orion Nebula", "kind": "nebula", "right_ascension": "5 35 17", "declination": "-5 23 28", "note": "M42. Stars are forming here now."},
    {"name": "M37", "kind": "cluster", "right_ascension": "5 52 18", "declination": "+32 33 02", "note": "Look for the orange star in the middle."},
    {"name": "M81", "kind": "galaxy", "right_ascension": "9 55 33", "declination": "+69 03 55", "note": "M82 is in the same low-power field."},
    {"name": "Castor", "kind": "double", "right_ascension": "7 34 36", "declination": "+31 53 18", "note": "Six stars, of which we can see three."}
  ],
  "telescopes": [
    {
      "name": "10-inch Dob",
      "volunteer": "Maya",
      "skyline": "all 10, oaks 60-130 35, library 250-300 20",
      "slots": [
        {"object": "Saturn", "minutes": 25},
        {"object": "Orion Nebula", "minutes": 25},
        {"object": "Andromeda", "minutes": 25},
        {"object": "Pleiades", "minutes": 25},
        {"object": "M37", "minutes": 25},
        {"object": "M15", "minutes": 25}
      ]
    },
    {
      "name": "8-inch SCT",
      "volunteer": "Tomás",
      "skyline": "all 10, pines 170-260 45",
      "slots": [
        {"object": "Albireo", "minutes": 15},
        {"object": "Pleiades", "minutes": 30},
        {"object": "Andromeda", "minutes": 30},
        {"minutes": 15},
        {"object": "Castor", "minutes": 30},
        {"object": "M81", "minutes": 30}
      ]
    },
    {
      "name": "Refractor",
      "volunteer": "Priya",
      "skyline": "all 5, gym roof 320-50 30",
      "slots": [
        {"object": "Almach", "minutes": 30},
        {"object": "Saturn", "minutes": 30},
        {"object": "Double Cluster", "minutes": 30},
        {"object": "Betelgeuse", "minutes": 30},
        {"object": "Orion Nebula", "minutes": 30}
      ]
    }
  ]
}
