{
  "drive": "127.0.0.1:7300",
  "stations": [
    { "name": "loader",   "kind": "load",   "address": "127.0.0.1:7301" },
    { "name": "white",    "kind": "print",  "address": "127.0.0.1:7302" },
    { "name": "flash",    "kind": "flash",  "address": "127.0.0.1:7303" },
    { "name": "fan",      "kind": "cool",   "address": "127.0.0.1:7304" },
    { "name": "red",      "kind": "print",  "address": "127.0.0.1:7305" },
    { "name": "unloader", "kind": "unload", "address": "127.0.0.1:7306" }
  ],
  "jobs": [
    { "name": "plain", "stations": ["red"] },
    { "name": "logo", "stations": ["white", "flash", "fan", "red"],
      "flash_ms": 400, "heat_limit_ms": 1000, "cool_ms": 300 },
    { "name": "dark", "flash_ms": 400, "heat_limit_ms": 1000, "cool_ms": 300,
      "laps": [ { "stations": ["white", "flash"] },
                { "stations": ["white", "flash", "fan", "red"], "flash_ms": 250 } ] }
  ],
  "timeout_ms": 2000,
  "retries": 2
}
