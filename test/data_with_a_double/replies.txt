/network {"stations":[{"code":"AH","name":"AH","editor":"lotte"},{"code":"ASD","name":"ASD","editor":"lotte"},{"code":"BKL","name":"BKL","editor":"lotte"},{"code":"ED","name":"ED","editor":"lotte"},{"code":"UT","name":"UT","editor":"lotte"}],"sections":[{"code":"ASD-BKL","from":"ASD","to":"BKL"},{"code":"BKL-UT","from":"BKL","to":"UT"},{"code":"ED-AH","from":"ED","to":"AH"},{"code":"UT-ED","from":"UT","to":"ED"}]}
/timetable/2027-03-01 {"trains":[{"number":"9","origin":"ASD","departs":"2027-03-01T23:30:00.000Z","legs":[{"section":"ASD-BKL","to":"BKL","arrives":"2027-03-01T23:45:00.000Z","stops":true},{"section":"BKL-UT","to":"UT","arrives":"2027-03-02T00:00:00.000Z","stops":true},{"section":"UT-ED","to":"ED","arrives":"2027-03-02T00:15:00.000Z","stops":true},{"section":"ED-AH","to":"AH","arrives":"2027-03-02T00:30:00.000Z","stops":true}]}]}
/timetable/2027-03-02 {"trains":[{"number":"9","origin":"ASD","departs":"2027-03-01T23:30:00.000Z","legs":[{"section":"ASD-BKL","to":"BKL","arrives":"2027-03-01T23:45:00.000Z","stops":true},{"section":"BKL-UT","to":"UT","arrives":"2027-03-02T00:00:00.000Z","stops":true},{"section":"UT-ED","to":"ED","arrives":"2027-03-02T00:15:00.000Z","stops":true},{"section":"ED-AH","to":"AH","arrives":"2027-03-02T00:30:00.000Z","stops":true}]}]}
/trains/2027-03-01/9 {"stops":[{"number":"9","station":"ASD","time":"2027-03-01T23:30:00.000Z","editor":"lotte","control":"local"},{"number":"9","station":"BKL","time":"2027-03-01T23:45:00.000Z","editor":"lotte","control":"local"},{"number":"9","station":"UT","time":"2027-03-02T00:00:00.000Z","editor":"lotte","control":"local","announcement":{"text":"Op tijd","written_at":"2027-01-08T09:54:01.449Z"}},{"number":"9","station":"ED","time":"2027-03-02T00:15:00.000Z","editor":"lotte","control":"local"},{"number":"9","station":"AH","time":"2027-03-02T00:30:00.000Z","editor":"lotte","control":"local"}]}
/trains/2027-03-02/9 {"stops":[{"number":"9","station":"ASD","time":"2027-03-01T23:30:00.000Z","editor":"lotte","control":"local"},{"number":"9","station":"BKL","time":"2027-03-01T23:45:00.000Z","editor":"lotte","control":"local"},{"number":"9","station":"UT","time":"2027-03-02T00:00:00.000Z","editor":"lotte","control":"local","announcement":{"text":"Rijdt niet","written_at":"2027-01-08T09:54:01.453Z"}},{"number":"9","station":"ED","time":"2027-03-02T00:15:00.000Z","editor":"lotte","control":"local"},{"number":"9","station":"AH","time":"2027-03-02T00:30:00.000Z","editor":"lotte","control":"local"}]}
/lapses {"lapses":[]}
