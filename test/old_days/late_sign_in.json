{"entries": [
  {"at": "1970-01-01T10:00:00.000Z", "moves": [{"dancer": "Ana Reyes", "to": {"studio": "Main Studio"}, "is_sent_for": false}, {"dancer": "Ben Okafor", "to": {"studio": "Main Studio"}, "is_sent_for": false}, {"dancer": "Elodie Laurent", "to": {"studio": "Main Studio"}, "is_sent_for": false}, {"dancer": "Freya Lind", "to": {"studio": "Main Studio"}, "is_sent_for": false}, {"dancer": "Gabriel Silva", "to": {"studio": "Main Studio"}, "is_sent_for": false}, {"dancer": "Hana Sato", "to": {"studio": "Main Studio"}, "is_sent_for": false}, {"dancer": "Imani Cole", "to": {"studio": "Main Studio"}, "is_sent_for": false}, {"dancer": "Jun Park", "to": {"studio": "Main Studio"}, "is_sent_for": false}], "call": {"started": {"title": "Class", "studio": "Main Studio", "start": "1970-01-01T10:00:00.000Z", "end": "1970-01-01T10:45:00.000Z"}}},
  {"at": "1970-01-01T10:55:00.000Z", "moves": [{"dancer": "Ana Reyes", "to": {"break_from": "Main Studio"}, "is_sent_for": false}, {"dancer": "Ben Okafor", "to": {"break_from": "Main Studio"}, "is_sent_for": false}, {"dancer": "Elodie Laurent", "to": {"break_from": "Main Studio"}, "is_sent_for": false}, {"dancer": "Freya Lind", "to": {"break_from": "Main Studio"}, "is_sent_for": false}, {"dancer": "Gabriel Silva", "to": {"break_from": "Main Studio"}, "is_sent_for": false}, {"dancer": "Hana Sato", "to": {"break_from": "Main Studio"}, "is_sent_for": false}, {"dancer": "Imani Cole", "to": {"break_from": "Main Studio"}, "is_sent_for": false}, {"dancer": "Jun Park", "to": {"break_from": "Main Studio"}, "is_sent_for": false}]},
  {"at": "1970-01-01T11:30:00.000Z", "moves": [{"dancer": "Ana Reyes", "to": "out", "is_sent_for": false}, {"dancer": "Ben Okafor", "to": "out", "is_sent_for": false}, {"dancer": "Elodie Laurent", "to": "out", "is_sent_for": false}, {"dancer": "Freya Lind", "to": "out", "is_sent_for": false}, {"dancer": "Gabriel Silva", "to": "out", "is_sent_for": false}, {"dancer": "Hana Sato", "to": "out", "is_sent_for": false}, {"dancer": "Imani Cole", "to": "out", "is_sent_for": false}, {"dancer": "Jun Park", "to": "out", "is_sent_for": false}], "call": {"ended": {"title": "Class", "studio": "Main Studio", "start": "1970-01-01T10:00:00.000Z", "end": "1970-01-01T10:45:00.000Z"}}},
  {"at": "1970-01-01T11:00:00.000Z", "moves": [{"dancer": "Ana Reyes", "to": {"studio": "Main Studio"}, "is_sent_for": false}]},
  {"at": "1970-01-01T11:45:00.000Z", "moves": [{"dancer": "Ana Reyes", "to": "out", "is_sent_for": false}]}
]}
