0cb94354 {"zone":"UTC","first_day":"2026-03-01","from":1772323200}
3aeb69bd {"at":1799365119,"event":{"enrolled":{"exchange":"A","counter":{"first":1,"last":9999},"since":1772323200}}}
bf4c29a0 {"at":1799365119,"event":{"arrived":{"serial":1,"name":"f","outcome":{"accepted":{"usage":{"exchange":"A","file":{"number":1,"period":{"from":1772323200,"to":1772366400},"records":1,"digest":"LIsI2lzmA5jh8Zrw5dzMdE3ydLgmq+WF6rpoxSVDSAY="}},"day":"2026-03-01","is_late":false}}}}}
28403a8c {"at":1799365119,"event":{"arrived":{"serial":2,"name":"f","outcome":{"held":"file 1 covers the same period with other records"}}}}
