/staff {"staff":[{"name":"root","role":"admin"},{"name":"peer","role":"admin"},{"name":"ina","role":"editor"}]}
/network {"stations":[{"code":"ASD","name":"Amsterdam Centraal","editor":"root"},{"code":"BKL","name":"Breukelen","editor":"root"},{"code":"UT","name":"Utrecht Centraal","editor":"root"}],"sections":[{"code":"ASD-BKL","from":"ASD","to":"BKL"},{"code":"BKL-UT","from":"BKL","to":"UT"}]}
/timetable/2027-03-02 {"trains":[{"number":"1","origin":"ASD","departs":"2027-03-01T09:24:00.000Z","legs":[{"section":"ASD-BKL","to":"BKL","arrives":"2027-03-01T09:43:00.000Z","stops":false},{"section":"BKL-UT","to":"UT","arrives":"2027-03-01T09:51:00.000Z","stops":true}]}]}
/incidents {"incidents":[{"id":"0664860d377730d9e2f39129d961cacc","title":"Seinstoring","editor":"ina","blocks":[{"section":"ASD-BKL","since":"2027-03-01T09:00:00.000Z"}],"lead":"0664860d377730d9e2f39129d961cacc","lead_editor":"ina","combined_with":[]}]}
/incidents/0664860d377730d9e2f39129d961cacc {"incident":{"id":"0664860d377730d9e2f39129d961cacc","title":"Seinstoring","editor":"ina","blocks":[{"section":"ASD-BKL","since":"2027-03-01T09:00:00.000Z"}],"lead":"0664860d377730d9e2f39129d961cacc","lead_editor":"ina","combined_with":[]},"stations":["UT"],"trains":[{"date":"2027-03-02","number":"1","stations":["UT"]}]}
/trains/2027-03-02/1 {"stops":[{"number":"1","station":"ASD","time":"2027-03-01T09:24:00.000Z","editor":"root","control":"local","announcement":{"text":"Op tijd","written_at":"2027-01-08T02:52:50.397Z"}},{"number":"1","station":"UT","time":"2027-03-01T09:51:00.000Z","editor":"ina","control":"incident","incident":"0664860d377730d9e2f39129d961cacc","announcement":{"text":"Rijdt niet","written_at":"2027-01-08T02:52:50.409Z"}}]}
/stations/UT/trains/2027-03-02 {"stops":[{"number":"1","station":"UT","time":"2027-03-01T09:51:00.000Z","editor":"ina","control":"incident","incident":"0664860d377730d9e2f39129d961cacc","announcement":{"text":"Rijdt niet","written_at":"2027-01-08T02:52:50.409Z"}}]}
/lapses {"lapses":[{"id":"0664860d37773101bd4b6d56caeba9b8","date":"2027-03-02","number":"1","station":"UT","text":"Op tijd","author":"root","written_at":"2027-01-08T02:52:50.398Z","lapsed_at":"2027-01-08T02:52:50.398Z","reason":"taken_over","passed_to":"ina"}]}
/lapses?station=UT {"lapses":[{"id":"0664860d37773101bd4b6d56caeba9b8","date":"2027-03-02","number":"1","station":"UT","text":"Op tijd","author":"root","written_at":"2027-01-08T02:52:50.398Z","lapsed_at":"2027-01-08T02:52:50.398Z","reason":"taken_over","passed_to":"ina"}]}
