{
  "steps": [
    {
      "name": "login",
      "sign_in": true,
      "request": {"method": "POST", "path": "/login", "body": {"email": "${email}", "password": "${password}"}},
      "keep": {"token": "token"},
      "target_ms": 200
    },
    {
      "name": "cart",
      "request": {"method": "POST", "path": "/my/carts", "headers": {"Authorization": "Bearer ${token}"}},
      "keep": {"cart": "id"},
      "target_ms": 200
    },
    {
      "name": "add",
      "pause_ms": 200,
      "request": {
        "method": "POST",
        "path": "/my/carts/${cart}/items",
        "headers": {"Authorization": "Bearer ${token}"},
        "body": {"sku": "${sku}"}
      },
      "target_ms": 200
    },
    {
      "name": "checkout",
      "request": {
        "method": "POST",
        "path": "/my/orders",
        "headers": {"Authorization": "Bearer ${token}"},
        "body": {"cart": "${cart}", "note": "${visit}"}
      },
      "keep": {"order": "id"},
      "target_ms": 400
    }
  ],
  "cancel": {"method": "POST", "path": "/my/orders/${order}/cancel", "headers": {"Authorization": "Bearer ${token}"}},
  "visits_per_minute": {"start": 600, "max": 6000},
  "level": {"warm_up_s": 1, "measure_s": 5},
  "recovery": {"rest_s": 1, "healthy_visits": 1}
}
