{"latest":7,"entries":[
  [7,{"jolts":3,"is_won":false,"deeds":[
    {"play":4},{"play":5},{"play":5},{"play":3},{"play":3},{"guess":2},"give_up",
    {"resume":0},{"play":4},{"play":3},{"play":1},{"play":5},{"play":5},
    {"resume":0},{"play":4},{"play":3},{"play":1},{"play":5},{"play":1},
    {"resume":0},{"play":4},{"play":3},{"play":5}]}],
  [11,{"jolts":2,"is_won":false,"deeds":[
    {"play":5},{"play":4},{"play":2},{"play":1},{"play":6},{"play":4},{"play":6},
    {"guess":7},{"guess":4},{"guess":3},"give_up",
    {"resume":1},{"play":4},{"play":2},{"play":6},{"play":1},{"play":4},{"play":6},{"play":3},{"play":2},
    {"resume":0},{"play":6},{"play":5}]}],
  [13,{"jolts":2,"is_won":true,"deeds":[
    {"play":4},{"play":5},{"play":1},{"play":4},{"play":2},{"guess":5},"give_up",
    {"resume":0},{"play":5},{"play":4},{"play":4},{"play":4},{"play":1},{"guess":10},"give_up",
    {"resume":1},{"play":1},{"play":5},{"play":3},{"play":4},{"play":2},
    {"resume":1},{"play":1}]}]
]}
