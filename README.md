# Jitter buffer drain simulator

An HTTP service that replays packet arrival traces through a playout buffer. SPEC.md describes it.
