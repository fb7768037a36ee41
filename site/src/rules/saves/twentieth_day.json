{"tick":17500,"garden":{"plants":[{"kind":"saucer","perch":{"limb":4,"x":370},"tilt":10,"water":65},{"kind":"cup","perch":{"limb":3,"x":450},"tilt":15,"water":99},{"kind":"cup","perch":{"limb":2,"x":540},"tilt":0,"water":127},{"kind":"cup","perch":{"limb":2,"x":905},"tilt":0,"water":126},{"kind":"vase","perch":{"limb":1,"x":540},"tilt":0,"water":184},{"kind":"cup","perch":{"limb":3,"x":310},"tilt":0,"water":125},{"kind":"cup","perch":{"limb":2,"x":310},"tilt":0,"water":117},{"kind":"vase","perch":{"limb":1,"x":310},"tilt":0,"water":127},{"kind":"cup","perch":{"limb":4,"x":880},"tilt":0,"water":125},{"kind":"cup","perch":{"limb":3,"x":880},"tilt":0,"water":125},{"kind":"cup","perch":{"limb":2,"x":420},"tilt":0,"water":3},{"kind":"vase","perch":{"limb":1,"x":420},"tilt":0,"water":0},{"kind":"cup","perch":{"limb":1,"x":900},"tilt":0,"water":127},{"kind":"saucer","perch":{"limb":4,"x":480},"tilt":0,"water":8},{"kind":"cup","perch":{"limb":3,"x":560},"tilt":0,"water":1},{"kind":"cup","perch":{"limb":4,"x":990},"tilt":0,"water":104}],"drips":[],"fallen":21579,"spilled":14108,"evaporated":6008},"colony":{"family":{"frogs":[{"line":"blue_jeans","taste":{"depth_mm":24,"height":108},"generation":1,"since":0},{"line":"blue_jeans","taste":{"depth_mm":24,"height":108},"mother":0,"generation":2,"since":1337},{"line":"emerald","taste":{"depth_mm":38,"height":80},"generation":1,"since":1337},{"line":"blue_jeans","taste":{"depth_mm":24,"height":108},"mother":0,"generation":2,"since":1658},{"line":"blue_jeans","taste":{"depth_mm":24,"height":108},"mother":0,"generation":2,"since":2074},{"line":"blue_jeans","taste":{"depth_mm":24,"height":108},"mother":1,"generation":3,"since":3195},{"line":"golden","taste":{"depth_mm":14,"height":150},"generation":1,"since":3195},{"line":"emerald","taste":{"depth_mm":38,"height":80},"mother":2,"generation":2,"since":3223},{"line":"emerald","taste":{"depth_mm":38,"height":80},"mother":2,"generation":2,"since":3717},{"line":"blue_jeans","taste":{"depth_mm":24,"height":108},"mother":1,"generation":3,"since":3756},{"line":"blue_jeans","taste":{"depth_mm":24,"height":108},"mother":0,"generation":2,"since":4045},{"line":"azure","taste":{"depth_mm":30,"height":142},"generation":1,"since":4045},{"line":"blue_jeans","taste":{"depth_mm":24,"height":108},"mother":0,"generation":2,"since":4610},{"line":"blue_jeans","taste":{"depth_mm":24,"height":108},"mother":0,"generation":2,"since":4929},{"line":"blue_jeans","taste":{"depth_mm":24,"height":108},"mother":3,"generation":3,"since":5074},{"line":"emerald","taste":{"depth_mm":38,"height":80},"mother":2,"generation":2,"since":5326},{"line":"blue_jeans","taste":{"depth_mm":24,"height":108},"mother":3,"generation":3,"since":5527},{"line":"blue_jeans","taste":{"depth_mm":24,"height":108},"mother":1,"generation":3,"since":6118},{"line":"blue_jeans","taste":{"depth_mm":24,"height":108},"mother":3,"generation":3,"since":6623},{"line":"blue_jeans","taste":{"depth_mm":24,"height":108},"mother":4,"generation":3,"since":6822},{"line":"blue_jeans","taste":{"depth_mm":24,"height":108},"mother":5,"generation":4,"since":7603},{"line":"blue_jeans","taste":{"depth_mm":24,"height":108},"mother":4,"generation":3,"since":7612},{"line":"golden","taste":{"depth_mm":14,"height":150},"mother":6,"generation":2,"since":7927},{"line":"blue_jeans","taste":{"depth_mm":24,"height":108},"mother":4,"generation":3,"since":8092},{"line":"blue_jeans","taste":{"depth_mm":24,"height":108},"mother":5,"generation":4,"since":8718},{"line":"emerald","taste":{"depth_mm":38,"height":80},"mother":7,"generation":3,"since":8909},{"line":"blue_jeans","taste":{"depth_mm":24,"height":108},"mother":5,"generation":4,"since":9038},{"line":"golden","taste":{"depth_mm":14,"height":150},"mother":6,"generation":2,"since":9251},{"line":"emerald","taste":{"depth_mm":38,"height":80},"mother":7,"generation":3,"since":9503},{"line":"golden","taste":{"depth_mm":14,"height":150},"mother":6,"generation":2,"since":9752},{"line":"emerald","taste":{"depth_mm":38,"height":80},"mother":7,"generation":3,"since":10201},{"line":"emerald","taste":{"depth_mm":38,"height":80},"mother":8,"generation":3,"since":10539},{"line":"emerald","taste":{"depth_mm":38,"height":80},"mother":8,"generation":3,"since":10697},{"line":"blue_jeans","taste":{"depth_mm":24,"height":108},"mother":9,"generation":4,"since":10852},{"line":"blue_jeans","taste":{"depth_mm":24,"height":108},"mother":9,"generation":4,"since":11248},{"line":"blue_jeans","taste":{"depth_mm":24,"height":108},"mother":10,"generation":3,"since":11864},{"line":"blue_jeans","taste":{"depth_mm":24,"height":108},"mother":9,"generation":4,"since":12260},{"line":"blue_jeans","taste":{"depth_mm":24,"height":108},"mother":10,"generation":3,"since":12339},{"line":"azure","taste":{"depth_mm":30,"height":142},"mother":11,"generation":2,"since":12410},{"line":"emerald","taste":{"depth_mm":38,"height":80},"mother":8,"generation":3,"since":12483},{"line":"azure","taste":{"depth_mm":30,"height":142},"mother":11,"generation":2,"since":12925},{"line":"blue_jeans","taste":{"depth_mm":24,"height":108},"mother":10,"generation":3,"since":12947},{"line":"blue_jeans","taste":{"depth_mm":24,"height":108},"mother":12,"generation":3,"since":13857},{"line":"azure","taste":{"depth_mm":30,"height":142},"mother":11,"generation":2,"since":13992},{"line":"blue_jeans","taste":{"depth_mm":24,"height":108},"mother":12,"generation":3,"since":14665},{"line":"blue_jeans","taste":{"depth_mm":24,"height":108},"mother":12,"generation":3,"since":15145},{"line":"blue_jeans","taste":{"depth_mm":24,"height":108},"mother":13,"generation":3,"since":15302},{"line":"blue_jeans","taste":{"depth_mm":24,"height":108},"mother":13,"generation":3,"since":15688},{"line":"blue_jeans","taste":{"depth_mm":24,"height":108},"mother":14,"generation":4,"since":15771},{"line":"emerald","taste":{"depth_mm":38,"height":80},"mother":15,"generation":3,"since":15911},{"line":"blue_jeans","taste":{"depth_mm":24,"height":108},"mother":13,"generation":3,"since":16197},{"line":"emerald","taste":{"depth_mm":38,"height":80},"mother":15,"generation":3,"since":16526},{"line":"blue_jeans","taste":{"depth_mm":24,"height":108},"mother":14,"generation":4,"since":16977},{"line":"emerald","taste":{"depth_mm":38,"height":80},"mother":15,"generation":3,"since":17315},{"line":"blue_jeans","taste":{"depth_mm":24,"height":108},"mother":14,"generation":4,"since":17457}],"returned":18},"mothers":[{"id":14,"home":{"x":150,"climbed":145},"spot":{"x":435,"climbed":145},"errand":"going_home","pause":0,"clutch":0,"has_rider":false,"memory":{"round":[],"visited":[{"pool":6,"hunger":310,"seen_at":17212}],"sightings":[]}},{"id":15,"home":{"x":150,"climbed":580},"spot":{"x":365,"climbed":580},"errand":"going_home","pause":0,"clutch":0,"has_rider":false,"memory":{"round":[],"visited":[{"pool":4,"hunger":768,"seen_at":17188}],"sightings":[]}},{"id":16,"home":{"x":150,"climbed":435},"spot":{"x":450,"climbed":435},"errand":"going_home","pause":17,"clutch":0,"has_rider":false,"memory":{"round":[],"visited":[{"pool":2,"hunger":300,"seen_at":17285},{"pool":5,"hunger":473,"seen_at":17443},{"pool":1,"hunger":473,"seen_at":17494}],"sightings":[{"pool":3,"seen_at":16114},{"pool":6,"seen_at":16637}]}},{"id":17,"home":{"x":150,"climbed":290},"spot":{"x":905,"climbed":290},"errand":"going_home","pause":4,"clutch":2,"has_rider":false,"memory":{"round":[],"visited":[{"pool":3,"hunger":300,"seen_at":17481}],"sightings":[{"pool":1,"seen_at":17015},{"pool":6,"seen_at":17233}]}}],"nursery":{"tadpoles":[[5,{"mother":16,"hunger":56,"growth":1058,"stranded_ticks":0,"fed_at":17443}],[2,{"mother":16,"hunger":214,"growth":428,"stranded_ticks":0,"fed_at":17285}],[1,{"mother":16,"hunger":5,"growth":2160,"stranded_ticks":0,"fed_at":17494}],[3,{"mother":17,"hunger":18,"growth":36,"stranded_ticks":0,"fed_at":17481}]]},"journal":{"entries":[{"number":174,"tick":17481,"event":{"housed":[17,3]}},{"number":173,"tick":17457,"event":{"emerged":[54,6]}},{"number":172,"tick":17315,"event":{"emerged":[53,4]}},{"number":171,"tick":17285,"event":{"housed":[16,2]}},{"number":170,"tick":17233,"event":{"found_taken":[17,6]}},{"number":169,"tick":17015,"event":{"found_taken":[17,1]}},{"number":168,"tick":16977,"event":{"emerged":[52,3]}},{"number":167,"tick":16970,"event":{"housed":[16,5]}},{"number":166,"tick":16777,"event":{"arrived":17}},{"number":165,"tick":16663,"event":{"retired":13}},{"number":164,"tick":16637,"event":{"found_taken":[16,6]}},{"number":163,"tick":16526,"event":{"emerged":[51,12]}},{"number":162,"tick":16419,"event":{"housed":[16,1]}},{"number":161,"tick":16252,"event":{"housed":[14,6]}},{"number":160,"tick":16197,"event":{"emerged":[50,1]}},{"number":159,"tick":16114,"event":{"found_taken":[16,3]}},{"number":158,"tick":15911,"event":{"emerged":[49,7]}},{"number":157,"tick":15859,"event":{"housed":[14,3]}},{"number":156,"tick":15788,"event":{"arrived":16}},{"number":155,"tick":15771,"event":{"emerged":[48,6]}},{"number":154,"tick":15770,"event":{"housed":[15,4]}},{"number":153,"tick":15688,"event":{"emerged":[47,9]}},{"number":152,"tick":15645,"event":{"retired":12}},{"number":151,"tick":15345,"event":{"found_taken":[14,1]}},{"number":150,"tick":15302,"event":{"emerged":[46,5]}},{"number":149,"tick":15216,"event":{"housed":[15,12]}},{"number":148,"tick":15145,"event":{"emerged":[45,2]}},{"number":147,"tick":14968,"event":{"found_taken":[14,2]}},{"number":146,"tick":14951,"event":{"housed":[13,1]}},{"number":145,"tick":14763,"event":{"housed":[15,7]}},{"number":144,"tick":14671,"event":{"housed":[14,6]}},{"number":143,"tick":14665,"event":{"emerged":[44,3]}},{"number":142,"tick":14535,"event":{"housed":[13,9]}},{"number":141,"tick":14437,"event":{"arrived":15}},{"number":140,"tick":14333,"event":{"found_taken":[14,3]}},{"number":139,"tick":14265,"event":{"retired":11}},{"number":138,"tick":14202,"event":{"housed":[13,5]}},{"number":137,"tick":13992,"event":{"emerged":[43,1]}},{"number":136,"tick":13966,"event":{"found_taken":[13,2]}},{"number":135,"tick":13938,"event":{"found_taken":[14,1]}}]}},"goals_met":["three_linked","four_linked","three_housed","first_froglet","granddaughter","seven_housed","every_color"],"touches":0}
