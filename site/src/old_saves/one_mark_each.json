{"seed":477,"next_id":6,"next_customer":3,"day":2,"crowns":22,"oil":4,"wax":2,"herd":[{"id":0,"name":"Bramble","frame":{"seat":{"width":420,"depth":410,"thickness":40,"wood":"beech","temper":"placid","is_round":false},"seat_origin":"wild","fore":{"place":"fore","parts":[{"shape":{"kind":"leg","wood":"beech","girth":36,"side":"left","length":395,"lean":7,"level":100,"carving":"turned"},"origin":"wild"},{"shape":{"kind":"leg","wood":"beech","girth":36,"side":"right","length":395,"lean":7,"level":100,"carving":"turned"},"origin":"wild"},{"shape":{"kind":"rung","wood":"beech","girth":20,"side":"middle","length":100,"lean":0,"level":50,"carving":"plain"},"holder":0,"origin":"wild"}]},"hind":{"place":"hind","parts":[{"shape":{"kind":"leg","wood":"beech","girth":36,"side":"left","length":395,"lean":7,"level":100,"carving":"turned"},"origin":"wild"},{"shape":{"kind":"leg","wood":"beech","girth":36,"side":"right","length":395,"lean":7,"level":100,"carving":"turned"},"origin":"wild"},{"shape":{"kind":"stretcher","wood":"beech","girth":20,"side":"middle","length":100,"lean":0,"level":66,"carving":"plain"},"holder":0,"origin":"wild"},{"shape":{"kind":"stretcher","wood":"beech","girth":20,"side":"middle","length":100,"lean":0,"level":66,"carving":"plain"},"holder":1,"origin":"wild"}]},"back":{"place":"back","parts":[{"shape":{"kind":"post","wood":"beech","girth":32,"side":"left","length":500,"lean":10,"level":100,"carving":"turned"},"origin":"wild"},{"shape":{"kind":"post","wood":"beech","girth":32,"side":"right","length":500,"lean":10,"level":100,"carving":"turned"},"origin":"wild"},{"shape":{"kind":"rail","wood":"beech","girth":56,"side":"middle","length":100,"lean":0,"level":90,"carving":"plain"},"holder":0,"origin":"wild"},{"shape":{"kind":"spindle","wood":"beech","girth":16,"side":"middle","length":100,"lean":0,"level":20,"carving":"plain"},"holder":2,"origin":"wild"},{"shape":{"kind":"spindle","wood":"beech","girth":16,"side":"middle","length":100,"lean":0,"level":40,"carving":"plain"},"holder":2,"origin":"wild"},{"shape":{"kind":"spindle","wood":"beech","girth":16,"side":"middle","length":100,"lean":0,"level":60,"carving":"plain"},"holder":2,"origin":"wild"},{"shape":{"kind":"spindle","wood":"beech","girth":16,"side":"middle","length":100,"lean":0,"level":80,"carving":"plain"},"holder":2,"origin":"wild"}]},"arms":{"place":"arms","parts":[]}},"days_old":3,"shine":0,"oiled":[],"has_bred_today":false},{"id":1,"name":"Tuffet","frame":{"seat":{"width":330,"depth":310,"thickness":50,"wood":"pine","temper":"frisky","is_round":true},"seat_origin":"wild","fore":{"place":"fore","parts":[{"shape":{"kind":"leg","wood":"pine","girth":44,"side":"left","length":255,"lean":17,"level":100,"carving":"plain"},"origin":"wild"},{"shape":{"kind":"leg","wood":"pine","girth":44,"side":"right","length":255,"lean":17,"level":100,"carving":"plain"},"origin":"wild"}]},"hind":{"place":"hind","parts":[{"shape":{"kind":"leg","wood":"pine","girth":44,"side":"middle","length":255,"lean":17,"level":100,"carving":"plain"},"origin":"wild"}]},"back":{"place":"back","parts":[]},"arms":{"place":"arms","parts":[]}},"days_old":3,"shine":0,"oiled":[],"has_bred_today":false},{"id":2,"name":"Nan","frame":{"seat":{"width":460,"depth":400,"thickness":36,"wood":"cherry","temper":"doting","is_round":false},"seat_origin":"wild","fore":{"place":"fore","parts":[{"shape":{"kind":"leg","wood":"cherry","girth":33,"side":"left","length":350,"lean":4,"level":100,"carving":"turned"},"origin":"wild"},{"shape":{"kind":"leg","wood":"cherry","girth":33,"side":"right","length":350,"lean":4,"level":100,"carving":"turned"},"origin":"wild"},{"shape":{"kind":"rung","wood":"cherry","girth":18,"side":"middle","length":100,"lean":0,"level":45,"carving":"plain"},"holder":0,"origin":"wild"}]},"hind":{"place":"hind","parts":[{"shape":{"kind":"leg","wood":"cherry","girth":33,"side":"left","length":350,"lean":4,"level":100,"carving":"turned"},"origin":"wild"},{"shape":{"kind":"leg","wood":"cherry","girth":33,"side":"right","length":350,"lean":4,"level":100,"carving":"turned"},"origin":"wild"},{"shape":{"kind":"runner","wood":"cherry","girth":32,"side":"middle","length":100,"lean":0,"level":100,"carving":"plain"},"holder":0,"origin":"wild"},{"shape":{"kind":"runner","wood":"cherry","girth":32,"side":"middle","length":100,"lean":0,"level":100,"carving":"plain"},"holder":1,"origin":"wild"}]},"back":{"place":"back","parts":[{"shape":{"kind":"post","wood":"cherry","girth":30,"side":"left","length":640,"lean":16,"level":100,"carving":"plain"},"origin":"wild"},{"shape":{"kind":"post","wood":"cherry","girth":30,"side":"right","length":640,"lean":16,"level":100,"carving":"plain"},"origin":"wild"},{"shape":{"kind":"rail","wood":"cherry","girth":48,"side":"middle","length":100,"lean":0,"level":40,"carving":"plain"},"holder":0,"origin":"wild"},{"shape":{"kind":"rail","wood":"cherry","girth":48,"side":"middle","length":100,"lean":0,"level":65,"carving":"plain"},"holder":0,"origin":"wild"},{"shape":{"kind":"rail","wood":"cherry","girth":48,"side":"middle","length":100,"lean":0,"level":90,"carving":"plain"},"holder":0,"origin":"wild"}]},"arms":{"place":"arms","parts":[{"shape":{"kind":"stump","wood":"cherry","girth":28,"side":"left","length":210,"lean":0,"level":100,"carving":"turned"},"origin":"wild"},{"shape":{"kind":"stump","wood":"cherry","girth":28,"side":"right","length":210,"lean":0,"level":100,"carving":"turned"},"origin":"wild"},{"shape":{"kind":"armrest","wood":"cherry","girth":36,"side":"middle","length":100,"lean":0,"level":100,"carving":"plain"},"holder":0,"origin":"wild"},{"shape":{"kind":"armrest","wood":"cherry","girth":36,"side":"middle","length":100,"lean":0,"level":100,"carving":"plain"},"holder":1,"origin":"wild"}]}},"days_old":3,"shine":0,"oiled":[],"has_bred_today":false},{"id":3,"name":"Dowel","frame":{"seat":{"width":360,"depth":360,"thickness":42,"wood":"walnut","temper":"proud","is_round":true},"seat_origin":"wild","fore":{"place":"fore","parts":[{"shape":{"kind":"leg","wood":"walnut","girth":34,"side":"left","length":490,"lean":5,"level":100,"carving":"plain"},"origin":"wild"},{"shape":{"kind":"leg","wood":"walnut","girth":34,"side":"right","length":490,"lean":5,"level":100,"carving":"plain"},"origin":"wild"},{"shape":{"kind":"rung","wood":"walnut","girth":20,"side":"middle","length":100,"lean":0,"level":68,"carving":"plain"},"holder":0,"origin":"wild"}]},"hind":{"place":"hind","parts":[{"shape":{"kind":"leg","wood":"walnut","girth":34,"side":"left","length":490,"lean":5,"level":100,"carving":"plain"},"origin":"wild"},{"shape":{"kind":"leg","wood":"walnut","girth":34,"side":"right","length":490,"lean":5,"level":100,"carving":"plain"},"origin":"wild"},{"shape":{"kind":"rung","wood":"walnut","girth":20,"side":"middle","length":100,"lean":0,"level":68,"carving":"plain"},"holder":0,"origin":"wild"},{"shape":{"kind":"stretcher","wood":"walnut","girth":20,"side":"middle","length":100,"lean":0,"level":50,"carving":"plain"},"holder":0,"origin":"wild"},{"shape":{"kind":"stretcher","wood":"walnut","girth":20,"side":"middle","length":100,"lean":0,"level":50,"carving":"plain"},"holder":1,"origin":"wild"}]},"back":{"place":"back","parts":[]},"arms":{"place":"arms","parts":[]}},"days_old":3,"shine":0,"oiled":[],"has_bred_today":false},{"id":4,"name":"Bodger","frame":{"seat":{"width":560,"depth":460,"thickness":60,"wood":"oak","temper":"placid","is_round":false},"seat_origin":"wild","fore":{"place":"fore","parts":[{"shape":{"kind":"leg","wood":"oak","girth":56,"side":"left","length":400,"lean":6,"level":100,"carving":"curvy"},"origin":"wild"},{"shape":{"kind":"leg","wood":"oak","girth":56,"side":"right","length":400,"lean":6,"level":100,"carving":"curvy"},"origin":"wild"},{"shape":{"kind":"paw","wood":"oak","girth":60,"side":"middle","length":100,"lean":0,"level":100,"carving":"plain"},"holder":0,"origin":"wild"},{"shape":{"kind":"paw","wood":"oak","girth":60,"side":"middle","length":100,"lean":0,"level":100,"carving":"plain"},"holder":1,"origin":"wild"}]},"hind":{"place":"hind","parts":[{"shape":{"kind":"leg","wood":"oak","girth":56,"side":"left","length":400,"lean":6,"level":100,"carving":"curvy"},"origin":"wild"},{"shape":{"kind":"leg","wood":"oak","girth":56,"side":"right","length":400,"lean":6,"level":100,"carving":"curvy"},"origin":"wild"},{"shape":{"kind":"paw","wood":"oak","girth":60,"side":"middle","length":100,"lean":0,"level":100,"carving":"plain"},"holder":0,"origin":"wild"},{"shape":{"kind":"paw","wood":"oak","girth":60,"side":"middle","length":100,"lean":0,"level":100,"carving":"plain"},"holder":1,"origin":"wild"}]},"back":{"place":"back","parts":[]},"arms":{"place":"arms","parts":[]}},"days_old":3,"shine":0,"oiled":[],"has_bred_today":false},{"id":5,"name":"Clover","frame":{"seat":{"width":980,"depth":410,"thickness":52,"wood":"beech","temper":"placid","is_round":false},"seat_origin":{"mutation":"stouter"},"fore":{"place":"fore","parts":[{"shape":{"kind":"leg","wood":"beech","girth":36,"side":"left","length":395,"lean":7,"level":100,"carving":"turned"},"origin":{"parent":"Bramble"}},{"shape":{"kind":"leg","wood":"beech","girth":36,"side":"right","length":395,"lean":7,"level":100,"carving":"turned"},"origin":{"parent":"Bramble"}},{"shape":{"kind":"rung","wood":"beech","girth":20,"side":"middle","length":100,"lean":0,"level":50,"carving":"plain"},"holder":0,"origin":{"parent":"Bramble"}}]},"hind":{"place":"hind","parts":[{"shape":{"kind":"leg","wood":"beech","girth":36,"side":"left","length":395,"lean":7,"level":100,"carving":"turned"},"origin":{"parent":"Bramble"}},{"shape":{"kind":"leg","wood":"beech","girth":36,"side":"right","length":395,"lean":7,"level":100,"carving":"turned"},"origin":{"parent":"Bramble"}},{"shape":{"kind":"stretcher","wood":"beech","girth":20,"side":"middle","length":100,"lean":0,"level":66,"carving":"plain"},"holder":0,"origin":{"parent":"Bramble"}},{"shape":{"kind":"stretcher","wood":"beech","girth":20,"side":"middle","length":100,"lean":0,"level":66,"carving":"plain"},"holder":1,"origin":{"parent":"Bramble"}}]},"back":{"place":"back","parts":[]},"arms":{"place":"arms","parts":[]}},"parents":["Bramble","Bodger"],"days_old":1,"shine":0,"oiled":[],"has_bred_today":false}],"waiting":[0,1,2],"sales":[]}
