sender ops@registry.example
max-jump 1000
max-delete 50%
