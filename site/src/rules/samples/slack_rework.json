{"name":"Tower 9","rings":[
{"id":1,"name":"Base","design":{"bolts":8,"wrenches":2,"unit":"newton_meters","forces":[400,900],"after_replacement":[{"instruction":"Fit a new bolt, nut and washers","action":"by_hand","percent":100},{"instruction":"Seat the new bolt","action":"tighten","percent":50},{"instruction":"Bring it up to the ring","action":"tighten","percent":100},{"instruction":"Check the bolt before it","action":"tighten_previous","percent":100},{"instruction":"Check the bolt after it","action":"tighten_next","percent":100}],"after_failed_check":[{"instruction":"Tighten it again","action":"tighten","percent":100},{"instruction":"Slacken the nut and inspect the thread","action":"by_hand","percent":100}]}}],"log":[
{"at":"2027-03-01T09:00:00.000252Z","ring":1,"event":{"worked":{"step":{"purpose":{"round":0},"force":400,"turns":[{"wrench":0,"bolt":0},{"wrench":1,"bolt":4}]},"moved":[]}}},
{"at":"2027-03-01T09:00:00.000252Z","ring":1,"event":{"worked":{"step":{"purpose":{"round":0},"force":400,"turns":[{"wrench":0,"bolt":2},{"wrench":1,"bolt":6}]},"moved":[]}}}],"next_id":2}
