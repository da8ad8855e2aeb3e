[
  {
    "bidder": "Brightway Ltd",
    "received": "2027-01-04T16:20:00+01:00",
    "price": 104500.00,
    "documents": ["Form of tender", "Tax certificate"],
    "facts": {"Insurance cover": 2000000, "Debarred": false},
    "marks": {
      "Method": {"Ana": 9, "Ben": 8, "Chidi": 8.5},
      "Experience": {"Ana": 4, "Ben": 5, "Chidi": 4}
    }
  },
  {
    "bidder": "Cheap & Cheerful",
    "received": "2027-01-05T12:00:41+01:00",
    "price": 41000.00,
    "documents": ["Form of tender"],
    "facts": {"Insurance cover": 250000}
  },
  {
    "bidder": "Nordic Facility",
    "received": "2027-01-05T10:58:00Z",
    "price": 98000.00,
    "documents": ["Form of tender", "Tax certificate"],
    "facts": {"Insurance cover": 1000000, "Debarred": false},
    "marks": {
      "Method": {"Ana": 7, "Ben": 8, "Chidi": 7},
      "Experience": {"Ana": 4, "Ben": 4, "Chidi": 4}
    }
  }
]
