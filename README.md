# cooldown

Runs cooldown sequences for simulated cryostats that share compressors and one recovery tank.
So far it reads and checks a lab's description, such as examples/lab.json.
