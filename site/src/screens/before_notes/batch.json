{"printed":[[{"direction":"Dub","stop":"Akát"},{"heading":{"number":"4","operator":"","language":"english"},"poster":{"place":{"direction":"Dub","stop":"Akát"},"earlier":[],"usual":["Buk","Cedr","Dub"],"rides":[{"least":2,"most":2},{"least":5,"most":5},{"least":9,"most":9}],"depots":[],"columns":[{"days":["school_day","school_holiday","saturday","sunday"],"rows":[{"first_hour":7,"last_hour":7,"entries":[{"minute":0}]},{"first_hour":8,"last_hour":8,"entries":[{"minute":0,"letter":"C"}]}]}],"footnotes":[{"letter":"C","kept":2,"instead":[],"rejoined":0}]}}],[{"direction":"Dub","stop":"Buk"},{"heading":{"number":"4","operator":"","language":"english"},"poster":{"place":{"direction":"Dub","stop":"Buk"},"earlier":["Akát"],"usual":["Cedr","Dub"],"rides":[{"least":3,"most":3},{"least":7,"most":7}],"depots":[],"columns":[{"days":["school_day","school_holiday","saturday","sunday"],"rows":[{"first_hour":7,"last_hour":7,"entries":[{"minute":2}]},{"first_hour":8,"last_hour":8,"entries":[{"minute":2,"letter":"C"}]}]}],"footnotes":[{"letter":"C","kept":1,"instead":[],"rejoined":0}]}}],[{"direction":"Dub","stop":"Cedr"},{"heading":{"number":"4","operator":"","language":"english"},"poster":{"place":{"direction":"Dub","stop":"Cedr"},"earlier":["Akát","Buk"],"usual":["Dub"],"rides":[{"least":4,"most":4}],"depots":[],"columns":[{"days":["school_day","school_holiday","saturday","sunday"],"rows":[{"first_hour":7,"last_hour":7,"entries":[{"minute":5}]}]}],"footnotes":[]}}]],"last_printed_on":"2027-03-01","invented":[]}
