{"name":"","corners":[{"x":0,"y":0},{"x":10000,"y":0},{"x":10000,"y":7200},{"x":0,"y":7200}],"items":[{"door":{"at":{"x":5000,"y":7200},"width":1200,"is_exit":true,"ticks":{"men":true,"women":true,"chairs":true}}},{"aisle":{"line":{"from":{"x":5000,"y":7200},"to":{"x":5000,"y":0}},"width":1340}},{"area":{"group":"men","corners":[{"x":0,"y":0},{"x":10000,"y":0},{"x":10000,"y":7200},{"x":0,"y":7200}]}}],"imam":{"x":2000,"y":0},"qibla":0,"plan_top":0,"sizes":{"place_width":600,"chair_width":750,"row_depth":1200,"fewest_places":2},"slide":0}
