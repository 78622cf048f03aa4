# Dancing Garden Fountain
Plans and previews a musical fountain's show, launching water early so that it peaks on the beat.
