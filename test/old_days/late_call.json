{"entries": [
  {"at": "1970-01-01T07:00:00.000Z", "moves": [{"dancer": "Ana Reyes", "to": {"studio": "Main Studio"}, "is_sent_for": false}]},
  {"at": "1970-01-01T07:40:00.000Z", "moves": [{"dancer": "Ana Reyes", "to": "out", "is_sent_for": false}]},
  {"at": "1970-01-01T16:30:00.000Z", "moves": [{"dancer": "Ana Reyes", "to": {"studio": "Stage"}, "is_sent_for": false}, {"dancer": "Ben Okafor", "to": {"studio": "Stage"}, "is_sent_for": false}], "call": {"started": {"title": "Notes", "studio": "Stage", "start": "1970-01-01T16:30:00.000Z", "end": "1970-01-01T17:30:00.000Z"}}},
  {"at": "1970-01-01T17:30:00.000Z", "moves": [{"dancer": "Ana Reyes", "to": "out", "is_sent_for": false}]},
  {"at": "1970-01-01T17:30:00.000Z", "moves": [{"dancer": "Ben Okafor", "to": "out", "is_sent_for": false}]},
  {"at": "1970-01-01T10:50:00.000Z", "moves": [{"dancer": "Elodie Laurent", "to": {"studio": "Stage"}, "is_sent_for": false}, {"dancer": "Freya Lind", "to": {"studio": "Stage"}, "is_sent_for": false}, {"dancer": "Gabriel Silva", "to": {"studio": "Stage"}, "is_sent_for": false}, {"dancer": "Hana Sato", "to": {"studio": "Stage"}, "is_sent_for": false}, {"dancer": "Imani Cole", "to": {"studio": "Stage"}, "is_sent_for": false}, {"dancer": "Jun Park", "to": {"studio": "Stage"}, "is_sent_for": false}], "call": {"started": {"title": "Act II", "studio": "Stage", "start": "1970-01-01T10:50:00.000Z", "end": "1970-01-01T13:30:00.000Z"}}},
  {"at": "1970-01-01T11:30:00.000Z", "moves": [{"dancer": "Elodie Laurent", "to": "out", "is_sent_for": false}, {"dancer": "Freya Lind", "to": "out", "is_sent_for": false}, {"dancer": "Gabriel Silva", "to": "out", "is_sent_for": false}, {"dancer": "Hana Sato", "to": "out", "is_sent_for": false}, {"dancer": "Imani Cole", "to": "out", "is_sent_for": false}, {"dancer": "Jun Park", "to": "out", "is_sent_for": false}], "call": {"ended": {"title": "Act II", "studio": "Stage", "start": "1970-01-01T10:50:00.000Z", "end": "1970-01-01T13:30:00.000Z"}}}
]}
