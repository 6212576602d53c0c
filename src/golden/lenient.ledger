13884187 {"zone":"UTC","first_day":"2027-01-05","from":1799107200}
ea1f240b {"at":1799354556,"event":{"enrolled":{"exchange":"A","counter":{"first":1,"last":99},"since":1799107200}}}
3f80090b {"at":1799354556,"event":{"enrolled":{"exchange":"B","counter":{"first":1,"last":99},"since":1799107200}}}
a2510ec4 {"at":1799354556,"event":{"retired":{"exchange":"A","until":1799150400}}}
ae962fdc {"at":1799354556,"event":{"arrived":{"serial":1,"name":"a","outcome":{"accepted":{"usage":{"exchange":"A","file":{"number":1,"period":{"from":1799107200,"to":1799150400},"records":1,"digest":"Ry337+c1za3vWmol/67jmMv0nUGNgjMM2FfepkjwlVA="}},"day":"2027-01-05","is_late":false}}}}}
5b1bd7f7 {"at":1799354556,"event":{"arrived":{"serial":2,"name":"b","outcome":{"accepted":{"usage":{"exchange":"B","file":{"number":99,"period":{"from":0,"to":1799150400},"records":1,"digest":"Ry337+c1za3vWmol/67jmMv0nUGNgjMM2FfepkjwlVA="}},"day":"1970-01-01","is_late":true}}}}}
06e93c1a {"at":1799354556,"event":{"arrived":{"serial":3,"name":"c","outcome":{"accepted":{"usage":{"exchange":"B","file":{"number":1,"period":{"from":1799150400,"to":1799283600},"records":1,"digest":"Ry337+c1za3vWmol/67jmMv0nUGNgjMM2FfepkjwlVA="}},"day":"2027-01-05","is_late":false}}}}}
50b67704 {"at":1799354556,"event":{"closed":{"day":{"date":"2027-01-05","from":1799107200,"to":1799193600},"totals":[{"exchange":"A","files":1,"records":1,"is_unbroken":true},{"exchange":"B","files":1,"records":1,"is_unbroken":true}]}}}
e5a712d7 {"at":1799354556,"event":{"closed":{"day":{"date":"2027-01-06","from":1799193600,"to":1799280000},"totals":[{"exchange":"B","files":0,"records":0,"is_unbroken":true}]}}}
567efe0a {"at":1799354556,"event":{"retired":{"exchange":"A","until":1801440000}}}
16f994b3 {"at":1799354556,"event":{"renumbered":{"exchange":"B","counter":{"first":0,"last":99}}}}
