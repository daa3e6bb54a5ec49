header { display: flex; flex-wrap: wrap; gap: 6px 12px; align-items: center; justify-content: space-between; }

label {
  display: flex;
  flex-direction: row-reverse;
  align-items: center;
  justify-content: space-between;
  margin-top: 10px;
  font-weight: 400;
}
