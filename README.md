# Village Supply Report Collector

A line server that collects community health workers' weekly stock reports. SPEC.md says what it's for.
