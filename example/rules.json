{
  "aircraft": ["wheels", "floats", "skis", "simulator"],
  "activities": ["takeoff", "landing", "touch-and-go", "approach", "hold",
                 "flight review", "instrument check", "ski check"],
  "rules": [
    {
      "name": "Flight review", "source": "FAA",
      "aircraft": ["wheels", "floats", "skis"], "when": [],
      "any_of": [{"all_of": [
        {"count": 1, "of": ["flight review"], "on": ["wheels", "floats", "skis"], "within": "24 calendar months"}
      ]}]
    },
    {
      "name": "Landplane landings", "source": "FAA",
      "aircraft": ["wheels", "skis"], "when": ["passengers"],
      "any_of": [{"all_of": [
        {"count": 3, "of": ["takeoff", "touch-and-go"], "on": ["wheels", "skis"], "within": "90 days"},
        {"count": 3, "of": ["landing", "touch-and-go"], "on": ["wheels", "skis"], "within": "90 days"}
      ]}]
    },
    {
      "name": "Seaplane landings", "source": "FAA",
      "aircraft": ["floats"], "when": ["passengers"],
      "any_of": [{"all_of": [
        {"count": 3, "of": ["takeoff", "touch-and-go"], "on": ["floats"], "within": "90 days"},
        {"count": 3, "of": ["landing", "touch-and-go"], "on": ["floats"], "within": "90 days"}
      ]}]
    },
    {
      "name": "Landplane night landings", "source": "FAA",
      "aircraft": ["wheels", "skis"], "when": ["passengers", "night"],
      "any_of": [{"all_of": [
        {"count": 3, "of": ["takeoff"], "on": ["wheels", "skis"], "at_night": true, "within": "90 days"},
        {"count": 3, "of": ["landing"], "on": ["wheels", "skis"], "at_night": true, "within": "90 days"}
      ]}]
    },
    {
      "name": "Seaplane night landings", "source": "FAA",
      "aircraft": ["floats"], "when": ["passengers", "night"],
      "any_of": [{"all_of": [
        {"count": 3, "of": ["takeoff"], "on": ["floats"], "at_night": true, "within": "90 days"},
        {"count": 3, "of": ["landing"], "on": ["floats"], "at_night": true, "within": "90 days"}
      ]}]
    },
    {
      "name": "Instrument experience", "source": "FAA",
      "aircraft": ["wheels", "floats", "skis"], "when": ["instruments"],
      "any_of": [
        {"all_of": [
          {"count": 6, "of": ["approach"], "on": ["wheels", "floats", "skis", "simulator"], "within": "6 calendar months"},
          {"count": 1, "of": ["hold"], "on": ["wheels", "floats", "skis", "simulator"], "within": "6 calendar months"}
        ]},
        {"all_of": [
          {"count": 1, "of": ["instrument check"], "on": ["wheels", "floats", "skis", "simulator"], "within": "6 calendar months"}
        ]}
      ]
    },
    {
      "name": "Water landings", "source": "insurer",
      "aircraft": ["floats"], "when": ["passengers"],
      "any_of": [{"all_of": [
        {"count": 5, "of": ["landing"], "on": ["floats"], "within": "45 days"}
      ]}]
    },
    {
      "name": "Ski check", "source": "insurer",
      "aircraft": ["skis"], "when": ["passengers"],
      "any_of": [{"all_of": [
        {"count": 1, "of": ["ski check"], "on": ["skis"], "within": "12 calendar months"}
      ]}]
    }
  ]
}
