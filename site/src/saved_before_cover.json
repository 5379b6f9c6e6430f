{"day":{"desk":{"opens":8,"closes":20,"forecast":[{"on_duty":0,"calls":0,"chats":0,"emails":0},{"on_duty":0,"calls":0,"chats":0,"emails":0},{"on_duty":0,"calls":0,"chats":0,"emails":0},{"on_duty":0,"calls":0,"chats":0,"emails":0},{"on_duty":0,"calls":0,"chats":0,"emails":0},{"on_duty":0,"calls":0,"chats":0,"emails":0},{"on_duty":0,"calls":0,"chats":0,"emails":0},{"on_duty":0,"calls":0,"chats":0,"emails":0},{"on_duty":8,"calls":38,"chats":14,"emails":22},{"on_duty":12,"calls":64,"chats":24,"emails":34},{"on_duty":14,"calls":88,"chats":34,"emails":36},{"on_duty":15,"calls":94,"chats":40,"emails":30},{"on_duty":12,"calls":78,"chats":44,"emails":24},{"on_duty":12,"calls":74,"chats":48,"emails":22},{"on_duty":14,"calls":84,"chats":42,"emails":26},{"on_duty":15,"calls":80,"chats":36,"emails":28},{"on_duty":13,"calls":66,"chats":34,"emails":22},{"on_duty":11,"calls":54,"chats":38,"emails":16},{"on_duty":8,"calls":40,"chats":30,"emails":12},{"on_duty":6,"calls":26,"chats":20,"emails":8},{"on_duty":0,"calls":0,"chats":0,"emails":0},{"on_duty":0,"calls":0,"chats":0,"emails":0},{"on_duty":0,"calls":0,"chats":0,"emails":0},{"on_duty":0,"calls":0,"chats":0,"emails":0}],"phones":{"handling":300,"at_once":1,"slowdown":0,"within":20,"target":{"percent":80,"weight":5}},"chat":{"handling":480,"at_once":3,"slowdown":25,"within":45,"target":{"percent":80,"weight":3}},"email":{"handling":360,"at_opening":30,"within":4,"target":{"percent":90,"weight":2}}},"plan":[{"phones":0,"chat":0,"email":0},{"phones":0,"chat":0,"email":0},{"phones":0,"chat":0,"email":0},{"phones":0,"chat":0,"email":0},{"phones":0,"chat":0,"email":0},{"phones":0,"chat":0,"email":0},{"phones":0,"chat":0,"email":0},{"phones":0,"chat":0,"email":0},{"phones":5,"chat":2,"email":1},{"phones":8,"chat":3,"email":1},{"phones":8,"chat":3,"email":3},{"phones":10,"chat":4,"email":1},{"phones":8,"chat":4,"email":0},{"phones":6,"chat":5,"email":1},{"phones":9,"chat":4,"email":1},{"phones":10,"chat":3,"email":2},{"phones":8,"chat":3,"email":2},{"phones":7,"chat":3,"email":1},{"phones":6,"chat":2,"email":0},{"phones":4,"chat":2,"email":0},{"phones":0,"chat":0,"email":0},{"phones":0,"chat":0,"email":0},{"phones":0,"chat":0,"email":0},{"phones":0,"chat":0,"email":0}]},"saved":[{"name":"Fixed teams","plan":[{"phones":0,"chat":0,"email":0},{"phones":0,"chat":0,"email":0},{"phones":0,"chat":0,"email":0},{"phones":0,"chat":0,"email":0},{"phones":0,"chat":0,"email":0},{"phones":0,"chat":0,"email":0},{"phones":0,"chat":0,"email":0},{"phones":0,"chat":0,"email":0},{"phones":7,"chat":3,"email":0},{"phones":7,"chat":3,"email":4},{"phones":7,"chat":3,"email":6},{"phones":7,"chat":3,"email":7},{"phones":7,"chat":3,"email":4},{"phones":7,"chat":3,"email":4},{"phones":7,"chat":3,"email":6},{"phones":7,"chat":3,"email":7},{"phones":7,"chat":3,"email":5},{"phones":7,"chat":3,"email":3},{"phones":7,"chat":3,"email":0},{"phones":7,"chat":1,"email":0},{"phones":0,"chat":0,"email":0},{"phones":0,"chat":0,"email":0},{"phones":0,"chat":0,"email":0},{"phones":0,"chat":0,"email":0}]},{"name":"Email can wait","plan":[{"phones":0,"chat":0,"email":0},{"phones":0,"chat":0,"email":0},{"phones":0,"chat":0,"email":0},{"phones":0,"chat":0,"email":0},{"phones":0,"chat":0,"email":0},{"phones":0,"chat":0,"email":0},{"phones":0,"chat":0,"email":0},{"phones":0,"chat":0,"email":0},{"phones":6,"chat":2,"email":2},{"phones":8,"chat":3,"email":3},{"phones":11,"chat":3,"email":2},{"phones":11,"chat":4,"email":2},{"phones":10,"chat":4,"email":0},{"phones":9,"chat":4,"email":1},{"phones":10,"chat":4,"email":2},{"phones":10,"chat":4,"email":3},{"phones":9,"chat":3,"email":3},{"phones":7,"chat":4,"email":2},{"phones":6,"chat":3,"email":1},{"phones":4,"chat":2,"email":2},{"phones":0,"chat":0,"email":0},{"phones":0,"chat":0,"email":0},{"phones":0,"chat":0,"email":0},{"phones":0,"chat":0,"email":0}]}]}