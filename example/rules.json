{
  "title": "Cleaning of the bus depot, 2027",
  "currency": "EUR",
  "deadline": "2027-01-05T12:00:00+01:00",
  "required_documents": ["Form of tender", "Tax certificate"],
  "max_price": 120000,
  "conditions": {
    "Insurance cover": {"at_least": 1000000},
    "Debarred": {"must_be": false}
  },
  "price_weight": 40,
  "criteria": [
    {"name": "Method", "weight": 35, "max_mark": 10},
    {"name": "Experience", "weight": 25, "max_mark": 5}
  ],
  "evaluators": ["Ana", "Ben", "Chidi"],
  "tie_breaks": [{"higher_mark": "Method"}, "lower_price"]
}
