{"heading":{"number":"4","operator":"","language":"english"},"valid_from":"2027-03-01","source":{"trips":"Daily A 7:00\nDaily K 8:00","routes":"Direction: Dub\nA: Akát > Buk > Cedr > Dub\nK: Akát > Buk > Cedr\nS: Cedr > Dub","running_times":"Akát > Buk  2\nBuk > Cedr  3\nCedr > Dub  4","day_start":3}}
