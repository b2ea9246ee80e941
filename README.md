# Doughnut Versus Mug

A percussion synthesizer that writes a drumming duel as a WAV file. SPEC.md describes it.
