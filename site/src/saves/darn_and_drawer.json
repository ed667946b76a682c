{"last_worked":"drawer","drafts":{"darn":{"lay":[[{"x":0,"y":0},{"turn":"upright","shift":{"x":0,"y":0}}],[{"x":1,"y":0},{"turn":"upright","shift":{"x":0,"y":0}}],[{"x":2,"y":0},{"turn":"upright","shift":{"x":0,"y":0}}],[{"x":3,"y":0},{"turn":"upright","shift":{"x":0,"y":0}}],[{"x":4,"y":0},{"turn":"upright","shift":{"x":0,"y":0}}],[{"x":0,"y":1},{"turn":"upright","shift":{"x":0,"y":0}}],[{"x":1,"y":1},{"turn":"upright","shift":{"x":0,"y":0}}],[{"x":2,"y":1},{"turn":"upright","shift":{"x":0,"y":0}}],[{"x":3,"y":1},{"turn":"upright","shift":{"x":0,"y":0}}],[{"x":4,"y":1},{"turn":"upright","shift":{"x":0,"y":0}}],[{"x":0,"y":2},{"turn":"upright","shift":{"x":0,"y":0}}],[{"x":3,"y":2},{"turn":"upright","shift":{"x":0,"y":0}}],[{"x":4,"y":2},{"turn":"upright","shift":{"x":0,"y":0}}],[{"x":5,"y":2},{"turn":"upright","shift":{"x":-4,"y":0}}],[{"x":6,"y":2},{"turn":"upright","shift":{"x":-4,"y":0}}],[{"x":0,"y":3},{"turn":"upright","shift":{"x":0,"y":0}}],[{"x":3,"y":3},{"turn":"upright","shift":{"x":0,"y":0}}],[{"x":4,"y":3},{"turn":"upright","shift":{"x":0,"y":0}}],[{"x":5,"y":3},{"turn":"upright","shift":{"x":-4,"y":0}}],[{"x":6,"y":3},{"turn":"upright","shift":{"x":-4,"y":0}}],[{"x":0,"y":4},{"turn":"upright","shift":{"x":0,"y":0}}],[{"x":1,"y":4},{"turn":"upright","shift":{"x":0,"y":0}}],[{"x":2,"y":4},{"turn":"upright","shift":{"x":0,"y":0}}],[{"x":3,"y":4},{"turn":"upright","shift":{"x":0,"y":0}}],[{"x":4,"y":4},{"turn":"upright","shift":{"x":0,"y":0}}]],"cuts":[{"first":{"x":4,"y":2},"second":{"x":5,"y":2}},{"first":{"x":4,"y":3},"second":{"x":5,"y":3}}]},"drawer":{"lay":[[{"x":0,"y":0},{"turn":"upright","shift":{"x":-8,"y":0}}],[{"x":1,"y":0},{"turn":"upright","shift":{"x":-8,"y":0}}],[{"x":2,"y":0},{"turn":"upright","shift":{"x":-8,"y":0}}],[{"x":3,"y":0},{"turn":"upright","shift":{"x":-8,"y":0}}],[{"x":0,"y":1},{"turn":"upright","shift":{"x":-8,"y":0}}],[{"x":3,"y":1},{"turn":"upright","shift":{"x":-8,"y":0}}],[{"x":4,"y":1},{"turn":"upright","shift":{"x":-8,"y":0}}],[{"x":5,"y":1},{"turn":"upright","shift":{"x":-8,"y":0}}],[{"x":0,"y":2},{"turn":"upright","shift":{"x":-8,"y":0}}],[{"x":3,"y":2},{"turn":"upright","shift":{"x":-8,"y":0}}],[{"x":4,"y":2},{"turn":"upright","shift":{"x":-8,"y":0}}],[{"x":5,"y":2},{"turn":"upright","shift":{"x":-8,"y":0}}],[{"x":0,"y":3},{"turn":"upright","shift":{"x":-8,"y":0}}],[{"x":1,"y":3},{"turn":"upright","shift":{"x":-8,"y":0}}],[{"x":2,"y":3},{"turn":"upright","shift":{"x":-8,"y":0}}],[{"x":3,"y":3},{"turn":"upright","shift":{"x":-8,"y":0}}]],"cuts":[{"first":{"x":0,"y":0},"second":{"x":1,"y":0}},{"first":{"x":0,"y":3},"second":{"x":1,"y":3}}]}},"rugs":{"darn":{"lay":[[{"x":0,"y":0},{"turn":"upright","shift":{"x":0,"y":0}}],[{"x":1,"y":0},{"turn":"upright","shift":{"x":0,"y":0}}],[{"x":2,"y":0},{"turn":"upright","shift":{"x":0,"y":0}}],[{"x":3,"y":0},{"turn":"upright","shift":{"x":0,"y":0}}],[{"x":4,"y":0},{"turn":"upright","shift":{"x":0,"y":0}}],[{"x":0,"y":1},{"turn":"upright","shift":{"x":0,"y":0}}],[{"x":1,"y":1},{"turn":"upright","shift":{"x":0,"y":0}}],[{"x":2,"y":1},{"turn":"upright","shift":{"x":0,"y":0}}],[{"x":3,"y":1},{"turn":"upright","shift":{"x":0,"y":0}}],[{"x":4,"y":1},{"turn":"upright","shift":{"x":0,"y":0}}],[{"x":0,"y":2},{"turn":"upright","shift":{"x":0,"y":0}}],[{"x":3,"y":2},{"turn":"upright","shift":{"x":0,"y":0}}],[{"x":4,"y":2},{"turn":"upright","shift":{"x":0,"y":0}}],[{"x":5,"y":2},{"turn":"upright","shift":{"x":-4,"y":0}}],[{"x":6,"y":2},{"turn":"upright","shift":{"x":-4,"y":0}}],[{"x":0,"y":3},{"turn":"upright","shift":{"x":0,"y":0}}],[{"x":3,"y":3},{"turn":"upright","shift":{"x":0,"y":0}}],[{"x":4,"y":3},{"turn":"upright","shift":{"x":0,"y":0}}],[{"x":5,"y":3},{"turn":"upright","shift":{"x":-4,"y":0}}],[{"x":6,"y":3},{"turn":"upright","shift":{"x":-4,"y":0}}],[{"x":0,"y":4},{"turn":"upright","shift":{"x":0,"y":0}}],[{"x":1,"y":4},{"turn":"upright","shift":{"x":0,"y":0}}],[{"x":2,"y":4},{"turn":"upright","shift":{"x":0,"y":0}}],[{"x":3,"y":4},{"turn":"upright","shift":{"x":0,"y":0}}],[{"x":4,"y":4},{"turn":"upright","shift":{"x":0,"y":0}}]],"cuts":[{"first":{"x":4,"y":2},"second":{"x":5,"y":2}},{"first":{"x":4,"y":3},"second":{"x":5,"y":3}}]}}}