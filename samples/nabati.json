{
  "competition": {
    "rounds": [
      {
        "name": "Heat",
        "prizes": [10000, 6000, 4000],
        "entries": [
          {"poet": "Rashid", "score": 94},
          {"poet": "Mariam", "score": 91.5},
          {"poet": "Khalid", "score": 88},
          {"poet": "Shamma", "score": 84},
          {"poet": "Noura", "score": 79}
        ]
      },
      {
        "name": "Final",
        "qualifying": {
          "from": [{"round": "Heat", "places": 3}],
          "tie_at_cut": "all_advance",
          "compensation": 15000
        },
        "prizes": [100000, 50000, 25000],
        "tie_breaks": ["metre"],
        "entries": [
          {"poet": "Mariam", "score": 96, "marks": {"metre": 9}},
          {"poet": "Rashid", "score": 93, "marks": {"metre": 8}},
          {"poet": "Khalid", "score": 90, "marks": {"metre": 9}}
        ]
      }
    ]
  },
  "policy": {"overpayments": "keep", "later_results": "stand", "certificate_cost": 150},
  "appeals": [
    {
      "rulings": [
        {"type": "rule_ineligible", "round": "Heat", "poet": "Rashid", "at_fault": true},
        {"type": "correct_score", "round": "Final", "poet": "Khalid", "score": 96}
      ]
    }
  ]
}
