.group-number { flex: none; display: grid; place-items: center; width: 1.6rem; height: 1.6rem; border-radius: 50%; background: var(--primary); color: var(--primary-foreground); font-weight: 700 }
.groups small { white-space: normal }
