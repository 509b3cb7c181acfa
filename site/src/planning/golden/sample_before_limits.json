{"name":"Ministry courtyard","corners":[{"x":0,"y":0},{"x":25000,"y":0},{"x":29000,"y":12000},{"x":29000,"y":21000},{"x":5000,"y":21000},{"x":0,"y":15000}],"items":[{"area":{"group":"men","corners":[{"x":0,"y":0},{"x":25000,"y":0},{"x":29000,"y":12000},{"x":29000,"y":21000},{"x":28000,"y":21000},{"x":0,"y":7900}]}},{"area":{"group":"women","corners":[{"x":0,"y":7900},{"x":28000,"y":21000},{"x":5000,"y":21000},{"x":0,"y":15000}]}},{"area":{"group":"chairs","corners":[{"x":25900,"y":7500},{"x":27800,"y":8400},{"x":29000,"y":12000},{"x":29000,"y":16700},{"x":22950,"y":13850}]}},{"door":{"at":{"x":11300,"y":21000},"width":2000,"is_exit":true}},{"door":{"at":{"x":9000,"y":0},"width":1600,"is_exit":true}},{"door":{"at":{"x":29000,"y":17000},"width":1600,"is_exit":true}},{"door":{"at":{"x":2000,"y":17400},"width":1400,"is_exit":true}},{"aisle":{"line":{"from":{"x":11600,"y":20300},"to":{"x":19000,"y":4500}},"width":1400}},{"aisle":{"line":{"from":{"x":9000,"y":700},"to":{"x":2500,"y":14600}},"width":1200}},{"aisle":{"line":{"from":{"x":2500,"y":14600},"to":{"x":2550,"y":16950}},"width":1200}},{"aisle":{"line":{"from":{"x":28300,"y":17000},"to":{"x":22700,"y":14370}},"width":1200}},{"aisle":{"line":{"from":{"x":26100,"y":7100},"to":{"x":20000,"y":20100}},"width":1200}},{"aisle":{"line":{"from":{"x":26100,"y":7100},"to":{"x":25350,"y":3400}},"width":1200}},{"pillar":{"at":{"x":11800,"y":9600},"width":2600,"is_round":true}},{"pillar":{"at":{"x":7000,"y":16000},"width":600,"is_round":false}},{"pillar":{"at":{"x":17000,"y":17500},"width":600,"is_round":false}},{"pillar":{"at":{"x":13000,"y":3000},"width":600,"is_round":false}},{"barrier":{"line":{"from":{"x":500,"y":1500},"to":{"x":500,"y":6500}},"width":1000}}],"imam":{"x":20950,"y":1000},"qibla":2951,"plan_top":2700,"sizes":{"place_width":600,"chair_width":750,"row_depth":1200,"fewest_places":2}}
