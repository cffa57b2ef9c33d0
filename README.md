# Balanced Sales Territories

A command that draws compact sales territories with even workloads. SPEC.md describes it.
