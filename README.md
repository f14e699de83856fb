# Prepaid Electricity Counter
A TCP server through which vendors sell prepaid electricity. SPEC.md has the brief.
