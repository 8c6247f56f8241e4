/staff {"staff":[{"name":"root","role":"admin"},{"name":"ina","role":"editor"},{"name":"ivo","role":"editor"}]}
/network {"stations":[{"code":"ASD","name":"Amsterdam Centraal","editor":"root"},{"code":"BKL","name":"Breukelen","editor":"root"},{"code":"GD","name":"Gouda","editor":"root"},{"code":"UT","name":"Utrecht Centraal","editor":"root"}],"sections":[{"code":"ASD-BKL","from":"ASD","to":"BKL"},{"code":"BKL-UT","from":"BKL","to":"UT"},{"code":"GD-UT","from":"GD","to":"UT"}]}
/timetable {"days":[{"date":"2027-03-01","trains":6},{"date":"2027-03-02","trains":1}]}
/timetable/2027-03-01 {"trains":[{"number":"1","origin":"ASD","departs":"2027-03-01T09:00:00.000Z","legs":[{"section":"ASD-BKL","to":"BKL","arrives":"2027-03-01T09:20:00.000Z","stops":false},{"section":"BKL-UT","to":"UT","arrives":"2027-03-01T09:30:00.000Z","stops":true}]},{"number":"2","origin":"ASD","departs":"2027-03-01T10:00:00.000Z","legs":[{"section":"ASD-BKL","to":"BKL","arrives":"2027-03-01T10:20:00.000Z","stops":false},{"section":"BKL-UT","to":"UT","arrives":"2027-03-01T10:30:00.000Z","stops":true}]},{"number":"3","origin":"ASD","departs":"2027-03-01T11:00:00.000Z","legs":[{"section":"ASD-BKL","to":"BKL","arrives":"2027-03-01T11:20:00.000Z","stops":false},{"section":"BKL-UT","to":"UT","arrives":"2027-03-01T11:30:00.000Z","stops":true}]},{"number":"5","origin":"GD","departs":"2027-03-01T09:40:00.000Z","legs":[{"section":"GD-UT","to":"UT","arrives":"2027-03-01T10:00:00.000Z","stops":true}]},{"number":"6","origin":"GD","departs":"2027-03-01T10:10:00.000Z","legs":[{"section":"GD-UT","to":"UT","arrives":"2027-03-01T10:30:00.000Z","stops":true}]},{"number":"7","origin":"GD","departs":"2027-03-01T10:40:00.000Z","legs":[{"section":"GD-UT","to":"UT","arrives":"2027-03-01T11:00:00.000Z","stops":true}]}]}
/timetable/2027-03-02 {"trains":[{"number":"4","origin":"ASD","departs":"2027-03-02T09:00:00.000Z","legs":[{"section":"ASD-BKL","to":"BKL","arrives":"2027-03-02T09:20:00.000Z","stops":false},{"section":"BKL-UT","to":"UT","arrives":"2027-03-02T09:30:00.000Z","stops":true}]}]}
/incidents {"incidents":[{"id":"06648753eaf6b0d514fd0cd92812dc36","title":"Werkzaamheden","editor":"ivo","blocks":[{"section":"BKL-UT","since":"2027-03-02T09:00:00.000Z"}],"lead":"06648753eaf6b0d514fd0cd92812dc36","lead_editor":"ivo","combined_with":["06648753eafa98e8e0dec035c450b480"]},{"id":"06648753eafa98e8e0dec035c450b480","title":"Seinstoring","editor":"ina","blocks":[{"section":"BKL-UT","since":"2027-03-01T09:00:00.000Z"}],"lead":"06648753eaf6b0d514fd0cd92812dc36","lead_editor":"ivo","combined_with":["06648753eaf6b0d514fd0cd92812dc36"]}]}
/incidents/06648753eaf6b0d514fd0cd92812dc36 {"incident":{"id":"06648753eaf6b0d514fd0cd92812dc36","title":"Werkzaamheden","editor":"ivo","blocks":[{"section":"BKL-UT","since":"2027-03-02T09:00:00.000Z"}],"lead":"06648753eaf6b0d514fd0cd92812dc36","lead_editor":"ivo","combined_with":["06648753eafa98e8e0dec035c450b480"]},"stations":["UT"],"trains":[{"date":"2027-03-02","number":"4","stations":["UT"]}]}
/incidents/06648753eafa98e8e0dec035c450b480 {"incident":{"id":"06648753eafa98e8e0dec035c450b480","title":"Seinstoring","editor":"ina","blocks":[{"section":"BKL-UT","since":"2027-03-01T09:00:00.000Z"}],"lead":"06648753eaf6b0d514fd0cd92812dc36","lead_editor":"ivo","combined_with":["06648753eaf6b0d514fd0cd92812dc36"]},"stations":["UT"],"trains":[{"date":"2027-03-01","number":"1","stations":["UT"]},{"date":"2027-03-01","number":"2","stations":["UT"]},{"date":"2027-03-01","number":"3","stations":["UT"]},{"date":"2027-03-02","number":"4","stations":["UT"]}]}
/trains/2027-03-01/1 {"stops":[{"number":"1","station":"ASD","time":"2027-03-01T09:00:00.000Z","editor":"root","control":"local"},{"number":"1","station":"UT","time":"2027-03-01T09:30:00.000Z","editor":"ivo","control":"incident","incident":"06648753eaf6b0d514fd0cd92812dc36","announcement":{"text":"Rijdt niet","written_at":"2027-01-08T04:24:11.542Z"}}]}
/trains/2027-03-02/4 {"stops":[{"number":"4","station":"ASD","time":"2027-03-02T09:00:00.000Z","editor":"root","control":"local"},{"number":"4","station":"UT","time":"2027-03-02T09:30:00.000Z","editor":"ivo","control":"incident","incident":"06648753eaf6b0d514fd0cd92812dc36"}]}
/stations/UT/trains/2027-03-01 {"stops":[{"number":"1","station":"UT","time":"2027-03-01T09:30:00.000Z","editor":"ivo","control":"incident","incident":"06648753eaf6b0d514fd0cd92812dc36","announcement":{"text":"Rijdt niet","written_at":"2027-01-08T04:24:11.542Z"}},{"number":"5","station":"UT","time":"2027-03-01T10:00:00.000Z","editor":"root","control":"local"},{"number":"2","station":"UT","time":"2027-03-01T10:30:00.000Z","editor":"ivo","control":"incident","incident":"06648753eaf6b0d514fd0cd92812dc36"},{"number":"6","station":"UT","time":"2027-03-01T10:30:00.000Z","editor":"root","control":"local"},{"number":"7","station":"UT","time":"2027-03-01T11:00:00.000Z","editor":"root","control":"local"},{"number":"3","station":"UT","time":"2027-03-01T11:30:00.000Z","editor":"ivo","control":"incident","incident":"06648753eaf6b0d514fd0cd92812dc36"}]}
/lapses {"lapses":[]}
