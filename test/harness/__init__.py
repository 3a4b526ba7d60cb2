"""What the scripts in test/ and slow/ share. No script imports another."""
