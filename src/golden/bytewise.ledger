0cb94354 {"zone":"UTC","first_day":"2026-03-01","from":1772323200}
09f78789 {"at":1799372591,"event":{"enrolled":{"exchange":"A","counter":{"first":1,"last":9999},"since":1772323200}}}
0dc59fad {"at":1799372591,"event":{"arrived":{"serial":1,"name":"f","outcome":{"accepted":{"usage":{"exchange":"A","file":{"number":1,"period":{"from":1772323200,"to":1772344800},"records":1,"digest":"jkYhN5eG70Kk/sFVzVJcKR3X2zwf3jR4Ui9PYcA/0b0="}},"day":"2026-03-01","is_late":false}}}}}
688eb2c0 {"at":1799372591,"event":{"arrived":{"serial":2,"name":"f","outcome":{"accepted":{"usage":{"exchange":"A","file":{"number":2,"period":{"from":1772344800,"to":1772366400},"records":1,"digest":"AmOCmYm2/ZVPcrqvL8ZLwuLwHWktTecphuqAj26ZgT8="}},"day":"2026-03-01","is_late":false}}}}}
022c575b {"at":1799372591,"event":{"arrived":{"serial":3,"name":"f","outcome":{"listed":{"reason":"file 2 covers the same period with other records","contents":{"usage":{"exchange":"A","file":{"number":2,"period":{"from":1772344800,"to":1772366400},"records":1,"digest":"jkYhN5eG70Kk/sFVzVJcKR3X2zwf3jR4Ui9PYcA/0b0="}},"header_digest":"dYYRtjNUrT6ky9ijUtBFHR72tQfY+pO6kXqkyE3ObL4="}}}}}}
76cacb91 {"at":1799372591,"event":{"decided":{"serial":3,"name":"f","ruling":{"corrected":{"original":{"exchange":"A","file":{"number":2,"period":{"from":1772344800,"to":1772366400},"records":1,"digest":"AmOCmYm2/ZVPcrqvL8ZLwuLwHWktTecphuqAj26ZgT8="}},"day":"2026-03-01","records_before":1,"records_after":1}},"by":"Ann","reason":"one two"}}}
f13f0a6f {"at":1799372591,"event":{"arrived":{"serial":4,"name":"f","outcome":{"listed":{"reason":"it overlaps file 2, which covers 2026-03-01T06:00:00Z to 2026-03-01T12:00:00Z","contents":{"usage":{"exchange":"A","file":{"number":3,"period":{"from":1772366398,"to":1772388000},"records":1,"digest":"7x+smHpIp8AhdvfhwtDly9qCbJVYKQuhU8kOoW1dWpY="}},"header_digest":"hscUpvD7Z/rnuSGS/JkokqE4kBaa7spkQ7hrMekgWQE="}}}}}}
