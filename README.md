# Offshore Rotation Pattern Editor

An HTTP service where coordinators edit repeating crew rotations. SPEC.md describes it.
