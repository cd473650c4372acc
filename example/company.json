{
  "name": "Harbour Ballet",
  "warning_minutes": 10,
  "rules": [
    { "name": "Hourly five", "kind": "rest", "limit_minutes": 55, "break_minutes": 5 },
    { "name": "Meal break", "kind": "rest", "limit_minutes": 180, "break_minutes": 60 },
    { "name": "Six-hour day", "kind": "daily_work", "limit_minutes": 360 },
    { "name": "Nine-hour span", "kind": "daily_span", "limit_minutes": 540 }
  ],
  "studios": ["Main Studio", "Garden Studio", "Stage"],
  "walk_minutes": 2,
  "walks": [
    { "between": ["Garden Studio", "Stage"], "minutes": 6 }
  ],
  "dancers": [
    { "name": "Ana Reyes", "understudies": ["Cleo Marsh", "Hana Sato"] },
    { "name": "Ben Okafor", "understudies": ["Dmitri Volkov", "Gabriel Silva"] },
    { "name": "Cleo Marsh", "understudies": ["Hana Sato"] },
    { "name": "Dmitri Volkov", "understudies": ["Gabriel Silva"] },
    { "name": "Elodie Laurent", "understudies": ["Freya Lind", "Imani Cole"] },
    { "name": "Freya Lind", "understudies": ["Imani Cole"] },
    { "name": "Gabriel Silva" },
    { "name": "Hana Sato" },
    { "name": "Imani Cole" },
    { "name": "Jun Park" }
  ],
  "groups": [
    {
      "name": "Corps",
      "dancers": ["Elodie Laurent", "Freya Lind", "Gabriel Silva", "Hana Sato", "Imani Cole", "Jun Park"]
    }
  ]
}
