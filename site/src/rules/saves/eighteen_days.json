{"tick":16200,"garden":{"plants":[{"kind":"saucer","perch":{"limb":4,"x":370},"tilt":10,"water":0},{"kind":"cup","perch":{"limb":3,"x":450},"tilt":15,"water":53},{"kind":"cup","perch":{"limb":2,"x":540},"tilt":0,"water":88},{"kind":"cup","perch":{"limb":2,"x":905},"tilt":0,"water":79},{"kind":"vase","perch":{"limb":1,"x":540},"tilt":0,"water":157},{"kind":"cup","perch":{"limb":3,"x":310},"tilt":0,"water":70},{"kind":"cup","perch":{"limb":2,"x":310},"tilt":0,"water":79},{"kind":"vase","perch":{"limb":1,"x":310},"tilt":0,"water":150},{"kind":"cup","perch":{"limb":4,"x":880},"tilt":0,"water":63},{"kind":"cup","perch":{"limb":3,"x":880},"tilt":0,"water":70},{"kind":"cup","perch":{"limb":2,"x":420},"tilt":0,"water":0},{"kind":"vase","perch":{"limb":1,"x":420},"tilt":0,"water":0},{"kind":"cup","perch":{"limb":1,"x":900},"tilt":0,"water":85},{"kind":"saucer","perch":{"limb":4,"x":480},"tilt":0,"water":0},{"kind":"cup","perch":{"limb":3,"x":560},"tilt":0,"water":0},{"kind":"cup","perch":{"limb":4,"x":990},"tilt":0,"water":68}],"drips":[],"fallen":19445,"spilled":12943,"evaporated":5540},"colony":{"family":{"frogs":[{"line":"blue_jeans","taste":{"depth_mm":24,"height":108},"generation":1,"since":0},{"line":"blue_jeans","taste":{"depth_mm":24,"height":108},"mother":0,"generation":2,"since":1337},{"line":"emerald","taste":{"depth_mm":38,"height":80},"generation":1,"since":1337},{"line":"blue_jeans","taste":{"depth_mm":24,"height":108},"mother":0,"generation":2,"since":1658},{"line":"blue_jeans","taste":{"depth_mm":24,"height":108},"mother":0,"generation":2,"since":2074},{"line":"blue_jeans","taste":{"depth_mm":24,"height":108},"mother":1,"generation":3,"since":3195},{"line":"golden","taste":{"depth_mm":14,"height":150},"generation":1,"since":3195},{"line":"emerald","taste":{"depth_mm":38,"height":80},"mother":2,"generation":2,"since":3223},{"line":"emerald","taste":{"depth_mm":38,"height":80},"mother":2,"generation":2,"since":3717},{"line":"blue_jeans","taste":{"depth_mm":24,"height":108},"mother":1,"generation":3,"since":3756},{"line":"blue_jeans","taste":{"depth_mm":24,"height":108},"mother":0,"generation":2,"since":4045},{"line":"azure","taste":{"depth_mm":30,"height":142},"generation":1,"since":4045},{"line":"blue_jeans","taste":{"depth_mm":24,"height":108},"mother":0,"generation":2,"since":4610},{"line":"blue_jeans","taste":{"depth_mm":24,"height":108},"mother":0,"generation":2,"since":4929},{"line":"blue_jeans","taste":{"depth_mm":24,"height":108},"mother":3,"generation":3,"since":5074},{"line":"emerald","taste":{"depth_mm":38,"height":80},"mother":2,"generation":2,"since":5326},{"line":"blue_jeans","taste":{"depth_mm":24,"height":108},"mother":3,"generation":3,"since":5527},{"line":"blue_jeans","taste":{"depth_mm":24,"height":108},"mother":1,"generation":3,"since":6118},{"line":"blue_jeans","taste":{"depth_mm":24,"height":108},"mother":3,"generation":3,"since":6623},{"line":"blue_jeans","taste":{"depth_mm":24,"height":108},"mother":4,"generation":3,"since":6822},{"line":"blue_jeans","taste":{"depth_mm":24,"height":108},"mother":5,"generation":4,"since":7603},{"line":"blue_jeans","taste":{"depth_mm":24,"height":108},"mother":4,"generation":3,"since":7612},{"line":"golden","taste":{"depth_mm":14,"height":150},"mother":6,"generation":2,"since":7927},{"line":"blue_jeans","taste":{"depth_mm":24,"height":108},"mother":4,"generation":3,"since":8092},{"line":"blue_jeans","taste":{"depth_mm":24,"height":108},"mother":5,"generation":4,"since":8718},{"line":"emerald","taste":{"depth_mm":38,"height":80},"mother":7,"generation":3,"since":8909},{"line":"blue_jeans","taste":{"depth_mm":24,"height":108},"mother":5,"generation":4,"since":9038},{"line":"golden","taste":{"depth_mm":14,"height":150},"mother":6,"generation":2,"since":9251},{"line":"emerald","taste":{"depth_mm":38,"height":80},"mother":7,"generation":3,"since":9503},{"line":"golden","taste":{"depth_mm":14,"height":150},"mother":6,"generation":2,"since":9752},{"line":"emerald","taste":{"depth_mm":38,"height":80},"mother":7,"generation":3,"since":10201},{"line":"emerald","taste":{"depth_mm":38,"height":80},"mother":8,"generation":3,"since":10539},{"line":"emerald","taste":{"depth_mm":38,"height":80},"mother":8,"generation":3,"since":10697},{"line":"blue_jeans","taste":{"depth_mm":24,"height":108},"mother":9,"generation":4,"since":10852},{"line":"blue_jeans","taste":{"depth_mm":24,"height":108},"mother":9,"generation":4,"since":11248},{"line":"blue_jeans","taste":{"depth_mm":24,"height":108},"mother":10,"generation":3,"since":11864},{"line":"blue_jeans","taste":{"depth_mm":24,"height":108},"mother":9,"generation":4,"since":12260},{"line":"blue_jeans","taste":{"depth_mm":24,"height":108},"mother":10,"generation":3,"since":12339},{"line":"azure","taste":{"depth_mm":30,"height":142},"mother":11,"generation":2,"since":12410},{"line":"emerald","taste":{"depth_mm":38,"height":80},"mother":8,"generation":3,"since":12483},{"line":"azure","taste":{"depth_mm":30,"height":142},"mother":11,"generation":2,"since":12925},{"line":"blue_jeans","taste":{"depth_mm":24,"height":108},"mother":10,"generation":3,"since":12947},{"line":"blue_jeans","taste":{"depth_mm":24,"height":108},"mother":12,"generation":3,"since":13857},{"line":"azure","taste":{"depth_mm":30,"height":142},"mother":11,"generation":2,"since":13992},{"line":"blue_jeans","taste":{"depth_mm":24,"height":108},"mother":12,"generation":3,"since":14665},{"line":"blue_jeans","taste":{"depth_mm":24,"height":108},"mother":12,"generation":3,"since":15145},{"line":"blue_jeans","taste":{"depth_mm":24,"height":108},"mother":13,"generation":3,"since":15302},{"line":"blue_jeans","taste":{"depth_mm":24,"height":108},"mother":13,"generation":3,"since":15688},{"line":"blue_jeans","taste":{"depth_mm":24,"height":108},"mother":14,"generation":4,"since":15771},{"line":"emerald","taste":{"depth_mm":38,"height":80},"mother":15,"generation":3,"since":15911},{"line":"blue_jeans","taste":{"depth_mm":24,"height":108},"mother":13,"generation":3,"since":16197}],"returned":17},"mothers":[{"id":13,"home":{"x":150,"climbed":290},"spot":{"x":785,"climbed":435},"errand":"going_home","pause":0,"clutch":0,"has_rider":false,"memory":{"round":[],"visited":[{"pool":1,"hunger":448,"seen_at":16049}],"sightings":[]}},{"id":14,"home":{"x":150,"climbed":145},"spot":{"x":70,"climbed":270},"errand":{"carrying":6},"pause":0,"clutch":1,"has_rider":true,"memory":{"round":[],"visited":[{"pool":3,"hunger":300,"seen_at":15859}],"sightings":[{"pool":2,"seen_at":14968},{"pool":1,"seen_at":15345}]}},{"id":15,"home":{"x":150,"climbed":580},"spot":{"x":350,"climbed":580},"errand":"going_home","pause":0,"clutch":0,"has_rider":false,"memory":{"round":[],"visited":[{"pool":4,"hunger":300,"seen_at":15770},{"pool":7,"hunger":482,"seen_at":15839},{"pool":12,"hunger":764,"seen_at":15980}],"sightings":[]}},{"id":16,"home":{"x":150,"climbed":435},"spot":{"x":690,"climbed":390},"errand":"going_home","pause":0,"clutch":3,"has_rider":true,"memory":{"round":[],"visited":[],"sightings":[{"pool":3,"seen_at":16114}]}}],"nursery":{"tadpoles":[[3,{"mother":14,"hunger":340,"growth":680,"stranded_ticks":0,"fed_at":15859}],[4,{"mother":15,"hunger":429,"growth":858,"stranded_ticks":0,"fed_at":15770}],[12,{"mother":15,"hunger":333,"growth":1701,"stranded_ticks":0,"fed_at":15980}]]},"journal":{"entries":[{"number":160,"tick":16197,"event":{"emerged":[50,1]}},{"number":159,"tick":16114,"event":{"found_taken":[16,3]}},{"number":158,"tick":15911,"event":{"emerged":[49,7]}},{"number":157,"tick":15859,"event":{"housed":[14,3]}},{"number":156,"tick":15788,"event":{"arrived":16}},{"number":155,"tick":15771,"event":{"emerged":[48,6]}},{"number":154,"tick":15770,"event":{"housed":[15,4]}},{"number":153,"tick":15688,"event":{"emerged":[47,9]}},{"number":152,"tick":15645,"event":{"retired":12}},{"number":151,"tick":15345,"event":{"found_taken":[14,1]}},{"number":150,"tick":15302,"event":{"emerged":[46,5]}},{"number":149,"tick":15216,"event":{"housed":[15,12]}},{"number":148,"tick":15145,"event":{"emerged":[45,2]}},{"number":147,"tick":14968,"event":{"found_taken":[14,2]}},{"number":146,"tick":14951,"event":{"housed":[13,1]}},{"number":145,"tick":14763,"event":{"housed":[15,7]}},{"number":144,"tick":14671,"event":{"housed":[14,6]}},{"number":143,"tick":14665,"event":{"emerged":[44,3]}},{"number":142,"tick":14535,"event":{"housed":[13,9]}},{"number":141,"tick":14437,"event":{"arrived":15}},{"number":140,"tick":14333,"event":{"found_taken":[14,3]}},{"number":139,"tick":14265,"event":{"retired":11}},{"number":138,"tick":14202,"event":{"housed":[13,5]}},{"number":137,"tick":13992,"event":{"emerged":[43,1]}},{"number":136,"tick":13966,"event":{"found_taken":[13,2]}},{"number":135,"tick":13938,"event":{"found_taken":[14,1]}},{"number":134,"tick":13928,"event":{"housed":[12,2]}},{"number":133,"tick":13857,"event":{"emerged":[42,6]}},{"number":132,"tick":13700,"event":{"arrived":14}},{"number":131,"tick":13672,"event":{"found_taken":[13,3]}},{"number":130,"tick":13615,"event":{"retired":10}},{"number":129,"tick":13489,"event":{"housed":[12,3]}},{"number":128,"tick":13424,"event":{"found_taken":[13,6]}},{"number":127,"tick":13206,"event":{"found_taken":[13,1]}},{"number":126,"tick":12975,"event":{"found_taken":[12,1]}},{"number":125,"tick":12968,"event":{"arrived":13}},{"number":124,"tick":12947,"event":{"emerged":[41,3]}},{"number":123,"tick":12925,"event":{"emerged":[40,9]}},{"number":122,"tick":12854,"event":{"retired":8}},{"number":121,"tick":12775,"event":{"housed":[11,1]}}]}},"goals_met":["three_linked","four_linked","three_housed","first_froglet","granddaughter","seven_housed","every_color"],"touches":0}
