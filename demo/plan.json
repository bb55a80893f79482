{
  "steps": [
    {
      "name": "browse",
      "request": {"path": "/products"},
      "keep": {"sku": "products.0.sku"},
      "target_ms": 200
    },
    {
      "name": "cart",
      "request": {"method": "POST", "path": "/carts"},
      "keep": {"cart": "id"},
      "target_ms": 200
    },
    {
      "name": "add",
      "pause_ms": 200,
      "request": {"method": "POST", "path": "/carts/${cart}/items", "body": {"sku": "${sku}"}},
      "target_ms": 200
    },
    {
      "name": "checkout",
      "request": {"method": "POST", "path": "/orders", "body": {"cart": "${cart}", "note": "${visit}"}},
      "keep": {"order": "id"},
      "target_ms": 400
    }
  ],
  "cancel": {"method": "POST", "path": "/orders/${order}/cancel"},
  "visits_per_minute": {"start": 600, "max": 6000},
  "level": {"warm_up_s": 1, "measure_s": 5},
  "recovery": {"rest_s": 1, "healthy_visits": 1}
}
