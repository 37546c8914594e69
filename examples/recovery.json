{
  "tank": { "limit_bar": 10, "start_bar": 2, "recovery_bar_per_minute": 0.05 },
  "compressors": [{ "name": "north", "restart_minutes": 30 }],
  "cryostats": [
    {
      "name": "alder",
      "compressor": "north",
      "resume_kelvin": 77,
      "boil_off": { "kelvin": 10, "rise_bar": 4, "minutes": 10 },
      "stages": [
        { "name": "precool", "kelvin": 77, "kelvin_per_minute": 2, "hold_minutes": 15,
          "vent": { "rise_bar": 6, "minutes": 20 } },
        { "name": "base", "kelvin": 4.2, "kelvin_per_minute": 0.5 }
      ]
    }
  ]
}
