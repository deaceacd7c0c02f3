{
  "competition": {
    "rounds": [
      {
        "name": "Final",
        "prizes": [1000, 500],
        "entries": [{"poet": "Mariam", "score": 9}, {"poet": "Rashid", "score": 8}]
      }
    ]
  },
  "policy": {"overpayments": "keep", "later_results": "stand"},
  "appeals": [
    {"rulings": [{"type": "correct_score", "round": "Final", "poet": "Rashid", "score": 9}]}
  ]
}
