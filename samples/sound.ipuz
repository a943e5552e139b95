{
  "version": "http://ipuz.org/v2",
  "kind": ["http://ipuz.org/crossword#1"],
  "title": "A little of everything",
  "dimensions": {"width": 4, "height": 4},
  "styles": {"gold": {"color": "FFD700"}},
  "puzzle": [
    [{"cell": 1, "style": {"shapebg": "circle"}}, 0, 2, 3],
    [0, "#", {"cell": 4, "style": "gold"}, {"value": "O"}],
    [5, {"cell": 6, "style": {"barred": "R"}}, 7, 0],
    [8, 0, null, null]
  ],
  "solution": [
    ["S", "T", "A", "R"],
    ["E", "#", "T", "O"],
    ["A", "M", "E", {"value": "D", "style": {"highlight": true}}],
    ["S", "O", null, null]
  ],
  "clues": {
    "Across": [
      {"number": 1, "clue": "The sun, for one", "answer": "STAR", "enumeration": "4"},
      [4, "Toward"],
      {"number": 5, "clue": "With 8, a playground retort", "enumeration": "2,2",
       "continued": [{"direction": "Across", "number": 8}]},
      [7, "One who runs this program, briefly"]
    ],
    "Down": [
      [1, "Sailors sail seven"],
      [2, "Had lunch"],
      [3, "Angler's pole"],
      [6, "Half a tick"]
    ]
  }
}
