{"name":"Test","rings":[
{"id":1,"name":"Low","design":{"bolts":8,"wrenches":2,"unit":"newton_meters","forces":[50,90],"after_replacement":[{"instruction":"Fit a new bolt, nut and washers","action":"by_hand","percent":100},{"instruction":"Seat the new bolt","action":"tighten","percent":50},{"instruction":"Bring it up to the ring","action":"tighten","percent":100},{"instruction":"Check the bolt before it","action":"tighten_previous","percent":100},{"instruction":"Check the bolt after it","action":"tighten_next","percent":100}],"after_failed_check":[{"instruction":"Slacken the nut and inspect the thread","action":"by_hand","percent":100},{"instruction":"Tighten it again","action":"tighten","percent":100}]}},
{"id":2,"name":"High","design":{"bolts":7,"wrenches":3,"unit":"newton_meters","forces":[70],"after_replacement":[{"instruction":"Fit a new bolt, nut and washers","action":"by_hand","percent":100},{"instruction":"Seat the new bolt","action":"tighten","percent":50},{"instruction":"Bring it up to the ring","action":"tighten","percent":100},{"instruction":"Check the bolt before it","action":"tighten_previous","percent":100},{"instruction":"Check the bolt after it","action":"tighten_next","percent":100}],"after_failed_check":[{"instruction":"Slacken the nut and inspect the thread","action":"by_hand","percent":100},{"instruction":"Tighten it again","action":"tighten","percent":100}]}}],"log":[
{"at":"2027-03-01T09:00:00.000252Z","ring":1,"event":{"worked":{"step":{"purpose":{"round":0},"force":50,"turns":[{"wrench":0,"bolt":0},{"wrench":1,"bolt":4}]},"moved":[]}}},
{"at":"2027-03-01T09:00:00.000252Z","ring":1,"event":{"worked":{"step":{"purpose":{"round":0},"force":50,"turns":[{"wrench":0,"bolt":2},{"wrench":1,"bolt":6}]},"moved":[]}}},
{"at":"2027-03-01T09:00:00.000252Z","event":{"checked":{"wrench":0,"passed":true,"note":""}}},
{"at":"2027-03-01T09:00:00.000252Z","ring":2,"event":{"worked":{"step":{"purpose":{"round":0},"force":70,"turns":[{"wrench":0,"bolt":0},{"wrench":1,"bolt":2},{"wrench":2,"bolt":4}]},"moved":[]}}},
{"at":"2027-03-01T09:00:00.000252Z","ring":2,"event":{"worked":{"step":{"purpose":{"round":0},"force":70,"turns":[{"wrench":0,"bolt":1},{"wrench":1,"bolt":3},{"wrench":2,"bolt":5}]},"moved":[]}}},
{"at":"2027-03-01T09:00:00.000252Z","ring":2,"event":{"worked":{"step":{"purpose":{"round":0},"force":70,"turns":[{"wrench":2,"bolt":6}]},"moved":[]}}},
{"at":"2027-03-01T09:00:00.000252Z","ring":2,"event":{"worked":{"step":{"purpose":{"round":1},"force":70,"turns":[{"wrench":0,"bolt":0},{"wrench":1,"bolt":2},{"wrench":2,"bolt":4}]},"moved":[0]}}},
{"at":"2027-03-01T09:00:00.000252Z","ring":1,"event":{"replaced":4}},
{"at":"2027-03-01T09:00:00.000252Z","ring":1,"event":{"worked":{"step":{"purpose":{"rework":{"bolt":4,"cause":"replaced_bolt","done":0}},"turns":[{"wrench":1,"bolt":4}]},"moved":[]}}},
{"at":"2027-03-01T09:00:00.000252Z","ring":1,"event":{"worked":{"step":{"purpose":{"rework":{"bolt":4,"cause":"replaced_bolt","done":1}},"force":25,"turns":[{"wrench":1,"bolt":4}]},"moved":[]}}},
{"at":"2027-03-01T09:00:00.000252Z","ring":1,"event":{"worked":{"step":{"purpose":{"rework":{"bolt":4,"cause":"replaced_bolt","done":2}},"force":50,"turns":[{"wrench":1,"bolt":4}]},"moved":[]}}},
{"at":"2027-03-01T09:00:00.000252Z","ring":1,"event":{"worked":{"step":{"purpose":{"rework":{"bolt":4,"cause":"replaced_bolt","done":3}},"turns":[{"wrench":0,"bolt":3}]},"moved":[]}}},
{"at":"2027-03-01T09:00:00.000252Z","ring":1,"event":{"worked":{"step":{"purpose":{"rework":{"bolt":4,"cause":"replaced_bolt","done":4}},"turns":[{"wrench":1,"bolt":5}]},"moved":[]}}},
{"at":"2027-03-01T09:00:00.000252Z","event":{"checked":{"wrench":1,"passed":false,"note":"Reads 8% low"}}},
{"at":"2027-03-01T09:00:00.000252Z","event":{"checked":{"wrench":1,"passed":true,"note":""}}},
{"at":"2027-03-01T09:00:00.000252Z","ring":2,"event":{"worked":{"step":{"purpose":{"rework":{"bolt":2,"cause":"faulty_wrench","done":0}},"turns":[{"wrench":1,"bolt":2}]},"moved":[]}}}],"next_id":4}
