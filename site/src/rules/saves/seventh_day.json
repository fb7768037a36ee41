{"tick":5753,"garden":{"plants":[{"kind":"saucer","perch":{"limb":4,"x":370},"tilt":10,"water":67},{"kind":"cup","perch":{"limb":3,"x":450},"tilt":15,"water":100},{"kind":"cup","perch":{"limb":2,"x":540},"tilt":0,"water":128},{"kind":"cup","perch":{"limb":2,"x":905},"tilt":0,"water":127},{"kind":"vase","perch":{"limb":1,"x":540},"tilt":0,"water":184},{"kind":"cup","perch":{"limb":3,"x":310},"tilt":0,"water":127},{"kind":"cup","perch":{"limb":2,"x":310},"tilt":0,"water":89},{"kind":"vase","perch":{"limb":1,"x":310},"tilt":0,"water":25},{"kind":"cup","perch":{"limb":4,"x":880},"tilt":0,"water":127},{"kind":"cup","perch":{"limb":3,"x":880},"tilt":0,"water":127},{"kind":"cup","perch":{"limb":2,"x":420},"tilt":0,"water":4}],"drips":[{"source":"leaf","x":905,"y":710,"drops":1},{"source":"leaf","x":905,"y":686,"drops":1},{"source":"leaf","x":905,"y":686,"drops":1},{"source":"leaf","x":905,"y":674,"drops":1},{"source":"leaf","x":540,"y":714,"drops":1},{"source":"leaf","x":905,"y":650,"drops":1},{"source":"leaf","x":905,"y":662,"drops":1},{"source":"leaf","x":905,"y":650,"drops":1},{"source":"leaf","x":905,"y":638,"drops":1}],"fallen":8082,"spilled":5539,"evaporated":1429},"colony":{"family":{"frogs":[{"line":"blue_jeans","taste":{"depth_mm":24,"height":108},"generation":1,"since":0},{"line":"blue_jeans","taste":{"depth_mm":24,"height":108},"mother":0,"generation":2,"since":1403},{"line":"emerald","taste":{"depth_mm":38,"height":80},"generation":1,"since":1403},{"line":"blue_jeans","taste":{"depth_mm":24,"height":108},"mother":0,"generation":2,"since":1850},{"line":"blue_jeans","taste":{"depth_mm":24,"height":108},"mother":0,"generation":2,"since":2373},{"line":"emerald","taste":{"depth_mm":38,"height":80},"mother":2,"generation":2,"since":3489},{"line":"golden","taste":{"depth_mm":14,"height":150},"generation":1,"since":3489},{"line":"blue_jeans","taste":{"depth_mm":24,"height":108},"mother":1,"generation":3,"since":3517},{"line":"blue_jeans","taste":{"depth_mm":24,"height":108},"mother":0,"generation":2,"since":4523},{"line":"blue_jeans","taste":{"depth_mm":24,"height":108},"mother":3,"generation":3,"since":4623},{"line":"emerald","taste":{"depth_mm":38,"height":80},"mother":2,"generation":2,"since":4927},{"line":"azure","taste":{"depth_mm":30,"height":142},"generation":1,"since":4927},{"line":"blue_jeans","taste":{"depth_mm":24,"height":108},"mother":3,"generation":3,"since":5108},{"line":"blue_jeans","taste":{"depth_mm":24,"height":108},"mother":0,"generation":2,"since":5576}],"returned":6},"mothers":[{"id":0,"home":{"x":150,"climbed":290},"spot":{"x":220,"climbed":290},"errand":"feeding","pause":0,"clutch":0,"has_rider":false,"memory":{"round":[{"pool":6,"hunger":659,"seen_at":5642},{"pool":2,"hunger":221,"seen_at":5573}],"visited":[],"sightings":[{"pool":3,"seen_at":5012}]}},{"id":3,"home":{"x":150,"climbed":580},"spot":{"x":70,"climbed":485},"errand":{"carrying":6},"pause":0,"clutch":3,"has_rider":true,"memory":{"round":[],"visited":[],"sightings":[{"pool":2,"seen_at":5485}]}},{"id":4,"home":{"x":150,"climbed":145},"spot":{"x":690,"climbed":210},"errand":"going_home","pause":0,"clutch":2,"has_rider":true,"memory":{"round":[],"visited":[{"pool":3,"hunger":610,"seen_at":5671}],"sightings":[{"pool":1,"seen_at":4316},{"pool":6,"seen_at":5049},{"pool":2,"seen_at":5575}]}},{"id":5,"home":{"x":150,"climbed":435},"spot":{"x":70,"climbed":325},"errand":"going_home","pause":0,"clutch":2,"has_rider":false,"memory":{"round":[],"visited":[{"pool":4,"hunger":300,"seen_at":5600}],"sightings":[]}}],"nursery":{"tadpoles":[[6,{"mother":0,"hunger":119,"growth":778,"stranded_ticks":0,"fed_at":5642}],[3,{"mother":4,"hunger":81,"growth":1690,"stranded_ticks":0,"fed_at":5671}],[4,{"mother":5,"hunger":452,"growth":304,"stranded_ticks":0}]]},"journal":{"entries":[{"number":51,"tick":5600,"event":{"housed":[5,4]}},{"number":50,"tick":5576,"event":{"emerged":[13,2]}},{"number":49,"tick":5575,"event":{"found_taken":[4,2]}},{"number":48,"tick":5485,"event":{"found_taken":[3,2]}},{"number":47,"tick":5286,"event":{"arrived":5}},{"number":46,"tick":5283,"event":{"housed":[0,6]}},{"number":45,"tick":5143,"event":{"retired":2}},{"number":44,"tick":5108,"event":{"emerged":[12,6]}},{"number":43,"tick":5049,"event":{"found_taken":[4,6]}},{"number":42,"tick":5012,"event":{"found_taken":[0,3]}},{"number":41,"tick":4927,"event":{"emerged":[10,4]}},{"number":40,"tick":4816,"event":{"died":[3,1,"starved"]}},{"number":39,"tick":4711,"event":{"housed":[4,3]}},{"number":38,"tick":4623,"event":{"emerged":[9,5]}},{"number":37,"tick":4523,"event":{"emerged":[8,3]}},{"number":36,"tick":4479,"event":{"found_taken":[0,1]}},{"number":35,"tick":4316,"event":{"found_taken":[4,1]}},{"number":34,"tick":4115,"event":{"housed":[3,1]}},{"number":33,"tick":4078,"event":{"arrived":4}},{"number":32,"tick":4046,"event":{"housed":[0,2]}},{"number":31,"tick":3993,"event":{"retired":1}},{"number":30,"tick":3688,"event":{"housed":[3,6]}},{"number":29,"tick":3688,"event":{"died":[1,6,"starved"]}},{"number":28,"tick":3666,"event":{"housed":[2,4]}},{"number":27,"tick":3581,"event":{"found_taken":[0,5]}},{"number":26,"tick":3517,"event":{"emerged":[7,1]}},{"number":25,"tick":3489,"event":{"emerged":[5,2]}},{"number":24,"tick":3408,"event":{"housed":[3,5]}},{"number":23,"tick":3272,"event":{"housed":[0,3]}},{"number":22,"tick":3262,"event":{"died":[2,4,"starved"]}},{"number":21,"tick":3237,"event":{"died":[1,3,"starved"]}},{"number":20,"tick":3057,"event":{"found_taken":[2,3]}},{"number":19,"tick":3041,"event":{"found_taken":[3,3]}},{"number":18,"tick":3024,"event":{"found_taken":[0,6]}},{"number":17,"tick":2987,"event":{"housed":[1,6]}},{"number":16,"tick":2806,"event":{"found_taken":[0,1]}},{"number":15,"tick":2646,"event":{"found_taken":[3,1]}},{"number":14,"tick":2561,"event":{"housed":[2,4]}},{"number":13,"tick":2536,"event":{"housed":[1,3]}},{"number":12,"tick":2373,"event":{"emerged":[4,3]}}]}},"goals_met":["three_linked","four_linked","three_housed","first_froglet","granddaughter"]}
