# Rock Ages On Custom Scales

An HTTP specimen catalog where geologists define their own time scales. SPEC.md says what it's for.
