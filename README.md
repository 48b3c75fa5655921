# Blind Listening Panel

An HTTP service that runs blind ratings of audio processing methods. SPEC.md describes it.
