header { display: flex; align-items: center; justify-content: space-between }

label {
  display: flex;
  flex: 1;
  align-items: center;
  gap: 0.5rem;
  min-width: 0;
  cursor: pointer;
}

label span { overflow: hidden; text-overflow: ellipsis; white-space: nowrap }
label:not(:has(:checked)) { color: var(--muted-foreground) }
input:checked { border-color: var(--tint); background-color: var(--tint) }

.icon { color: var(--muted-foreground) }
.add { margin-top: 0.5rem }
