# Reconnecting Before the Cut

A TCP server that takes photo uploads through gateways that cut long connections. SPEC.md describes it.
