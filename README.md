# Rolling Vault Shelves
A TCP server that simulates motorized shelving. SPEC.md describes it.

    stet build
    tmp/main --port 7000
