{
  "budget": 60.00,
  "check_in_reserve": 15.00,
  "check_in_every": "6h",
  "cheap_price_per_mb": 0.10,
  "links": [
    {
      "name": "mobile",
      "dial_delay": "1s",
      "unit": "1m",
      "unit_price": 0.05,
      "bytes_per_second": 40000,
      "allowance_bytes": 500000000
    },
    {
      "name": "satellite",
      "dial_delay": "3s",
      "unit": "20s",
      "unit_price": 0.50,
      "minimum_units": 3,
      "bytes_per_second": 2000,
      "allowance_bytes": 5000000,
      "check_in_bytes": 100000
    }
  ]
}
