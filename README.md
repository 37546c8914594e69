# cooldown

Runs cooldown sequences for simulated cryostats that share compressors and one recovery tank.
So far it steps each cryostat through its stages, as described in a file such as examples/lab.json.
