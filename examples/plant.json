{
  "columns": 12,
  "rows": 4,
  "pile_kg": 30000,
  "grab_kg": 4000,
  "doors": [4, 6, 7, 9],
  "hoppers": [
    {"column": 2, "min_kg": 6000, "max_kg": 18000},
    {"column": 11, "min_kg": 6000, "max_kg": 18000}
  ],
  "target_heat": 10000,
  "heat_tolerance": 1000,
  "stock": [
    {"column": 1, "row": 4, "layers": [{"kg": 10000, "heat": 9200}, {"kg": 10000, "heat": 9400}]},
    {"column": 2, "row": 3, "layers": [{"kg": 10000, "heat": 8800}, {"kg": 10000, "heat": 10800}]},
    {"column": 3, "row": 4, "layers": [{"kg": 10000, "heat": 9700}, {"kg": 10000, "heat": 10000}]},
    {"column": 4, "row": 3, "layers": [{"kg": 10000, "heat": 8900}, {"kg": 10000, "heat": 8700}]},
    {"column": 5, "row": 4, "layers": [{"kg": 10000, "heat": 8700}, {"kg": 10000, "heat": 8500}]},
    {"column": 6, "row": 3, "layers": [{"kg": 10000, "heat": 9700}, {"kg": 10000, "heat": 10200}]},
    {"column": 7, "row": 4, "layers": [{"kg": 10000, "heat": 11400}, {"kg": 10000, "heat": 9400}]},
    {"column": 8, "row": 3, "layers": [{"kg": 10000, "heat": 11000}, {"kg": 10000, "heat": 10900}]},
    {"column": 9, "row": 4, "layers": [{"kg": 10000, "heat": 8600}, {"kg": 10000, "heat": 9200}]},
    {"column": 10, "row": 3, "layers": [{"kg": 10000, "heat": 10100}, {"kg": 10000, "heat": 10200}]},
    {"column": 11, "row": 4, "layers": [{"kg": 10000, "heat": 9600}, {"kg": 10000, "heat": 9300}]},
    {"column": 12, "row": 3, "layers": [{"kg": 10000, "heat": 10900}, {"kg": 10000, "heat": 9000}]}
  ]
}
