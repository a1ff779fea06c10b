{"kind": "call", "from": "Shop", "to": "Bank", "label": "charge", "id": 1}
{"kind": "reply", "from": "Bank", "to": "Shop", "label": "accepted", "id": 1}
{"kind": "call", "from": "Shop", "to": "Bank", "label": "status?", "id": 2}
{"kind": "reply", "from": "Bank", "to": "Shop", "label": "pending", "id": 2}
{"kind": "call", "from": "Shop", "to": "Bank", "label": "status?", "id": 3}
{"kind": "reply", "from": "Bank", "to": "Shop", "label": "pending", "id": 3}
{"kind": "call", "from": "Shop", "to": "Bank", "label": "status?", "id": 4}
{"kind": "reply", "from": "Bank", "to": "Shop", "label": "pending", "id": 4}
{"kind": "call", "from": "Shop", "to": "Bank", "label": "status?", "id": 5}
{"kind": "reply", "from": "Bank", "to": "Shop", "label": "settled", "id": 5}
