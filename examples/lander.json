{
  "parts": [
    {
      "name": "Lander",
      "kind": "equipment",
      "connectors": {
        "J1": 8
      },
      "wires": {},
      "labels": {
        "J1:1": "supply 24V",
        "J1:2": "supply GND",
        "J1:3": "signal TX+",
        "J1:4": "signal TX-",
        "J1:5": "signal RX+",
        "J1:6": "signal RX-",
        "J1:7": "supply 12V",
        "J1:8": "spare"
      },
      "pairs": {
        "J1:3": 4,
        "J1:5": 6
      }
    },
    {
      "name": "Tether",
      "kind": "cable",
      "connectors": {
        "A": 8,
        "B": 8
      },
      "wires": {
        "A:1": "B:1",
        "A:2": "B:2",
        "A:3": "B:3",
        "A:4": "B:4",
        "A:5": "B:5",
        "A:6": "B:6",
        "A:7": "B:7"
      },
      "labels": {},
      "pairs": {
        "A:3": 4,
        "A:5": 6
      }
    },
    {
      "name": "Y",
      "kind": "splice",
      "connectors": {
        "A": 8,
        "B": 6,
        "C": 3
      },
      "wires": {
        "A:1": "B:1, C:1",
        "A:2": "B:2, C:2",
        "A:3": "B:3",
        "A:4": "B:4",
        "A:5": "B:5",
        "A:6": "B:6"
      },
      "labels": {},
      "pairs": {}
    },
    {
      "name": "Pigtail",
      "kind": "adapter",
      "connectors": {
        "A": 6,
        "B": 6
      },
      "wires": {
        "A:1": "B:6",
        "A:2": "B:5",
        "A:3": "B:2",
        "A:4": "B:1",
        "A:5": "B:3",
        "A:6": "B:4"
      },
      "labels": {},
      "pairs": {}
    },
    {
      "name": "Camera",
      "kind": "equipment",
      "connectors": {
        "J1": 6
      },
      "wires": {},
      "labels": {
        "J1:1": "signal TX+",
        "J1:2": "signal TX-",
        "J1:3": "signal RX+",
        "J1:4": "signal RX-",
        "J1:5": "load GND",
        "J1:6": "load 24V"
      },
      "pairs": {
        "J1:1": 2,
        "J1:3": 4
      }
    },
    {
      "name": "Lamp",
      "kind": "equipment",
      "connectors": {
        "J1": 3
      },
      "wires": {},
      "labels": {
        "J1:1": "load 12V",
        "J1:2": "load GND",
        "J1:3": "spare"
      },
      "pairs": {}
    }
  ],
  "mates": {
    "Lander.J1": "Tether.A",
    "Tether.B": "Y.A",
    "Y.B": "Pigtail.A",
    "Y.C": "Lamp.J1",
    "Pigtail.B": "Camera.J1"
  }
}
