# A triangle, with the wind from the north. Positions are meters east and north of the start.
buoy Pin -80 0
buoy Committee 80 0
buoy Windward 0 900
buoy Wing -550 400
buoy Leeward 0 -200

gun 10:00:00
start Pin Committee
round Windward port
round Wing port
round Leeward port
finish Pin Committee
