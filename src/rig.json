{
  "stations": [
    { "name": "loader", "kind": "load", "address": "127.0.0.1:7300" },
    { "name": "white", "kind": "print", "address": "127.0.0.1:7301" },
    { "name": "flash", "kind": "flash", "address": "127.0.0.1:7302" },
    { "name": "fan", "kind": "cool", "address": "127.0.0.1:7303" },
    { "name": "red", "kind": "print", "address": "127.0.0.1:7304" },
    { "name": "unloader", "kind": "unload", "address": "127.0.0.1:7305" }
  ],
  "drive": "127.0.0.1:7306",
  "jobs": [
    { "name": "plain", "stations": ["red"] },
    { "name": "logo", "stations": ["white", "flash", "fan", "red"],
      "flash_ms": 4000, "heat_limit_ms": 8000, "cool_ms": 3000 },
    { "name": "dark", "flash_ms": 4000, "heat_limit_ms": 8000, "cool_ms": 3000,
      "laps": [ { "stations": ["white", "flash"] },
                { "stations": ["white", "flash", "fan", "red"], "flash_ms": 2500 } ] }
  ]
}
