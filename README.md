# Admission offer round coordinator
A TCP server that runs school admissions in rounds of deferred acceptance. SPEC.md describes it.
