# probes
Attaches small filtered probes to a running simulated machine, and gathers counts and histograms inside a fixed memory allowance.
